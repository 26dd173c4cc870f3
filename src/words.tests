test "words are what's between separators, in lower case" (line: List<u8>) {
  pieces = line.split_where(byte => is_separator(byte))
  expect words_of(line)
    == pieces.filter(word => not word.is_empty()).map(word => word.lower_ascii())
}
