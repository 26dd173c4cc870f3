// How lines are cut into words, to tell which resemble each other.

pub fn is_separator(byte: u8) -> Bool {
  byte < 0x80 and not byte.is_letter() and not byte.is_digit()
}

pub fn words_of(line: [u8]) -> List<List<u8>> {
  line
    .split_where(byte => is_separator(byte))
    .filter(word => not word.is_empty())
    .map(word => word.lower_ascii())
}
