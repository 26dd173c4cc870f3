test "lines keep their endings" {
  sample = Sample("a\r\n\nb".bytes)
  expect sample.line_count() == 3
  expect sample.input_of([0, 2]) == "a\r\nb".bytes
  expect sample.input_of([1]) == "\n".bytes
}

test "empty input has no lines" { expect Sample([]).line_count() == 0 }

test "the lines are the input, cut after each newline" (parts: List<u8?>) {
  bytes: List<u8> = parts.map(part => part else '\n')
  sample = Sample(bytes)
  expect sample.input_of(all_lines(sample.line_count())) == bytes
  for position in 0..sample.line_count() {
    line = sample.line(position)
    expect not line.is_empty() and not line[..line.size - 1].has('\n')
    expect line.ends_with("\n") or position == sample.line_count() - 1
  }
}
