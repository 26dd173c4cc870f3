// How lines are cut into words, to tell which resemble each other.

pub fn is_separator(byte: u8) -> Bool {
  byte < 0x80 and not byte.is_letter() and not byte.is_digit()
}

pub fn words_of(line: [u8]) -> List<List<u8>> {
  var words = List<List<u8>>()
  each_word(line, (_, word) => words.push(word))
  words
}

// Gives `handle` each word in lower case, and how many came before it.
pub fn each_word(line: [u8], handle: fn(Size, [u8])) {
  lowered = line.lower_ascii()
  var count = 0, start = 0
  for end in 0..=lowered.size {
    if end < lowered.size and not is_separator(lowered[end]) { continue }
    if start < end {
      handle(count, lowered[start..end])
      count += 1
    }

    start = end + 1
  }
}
