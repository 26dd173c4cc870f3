test "lines keep their endings" {
  sample = Sample("a\r\n\nb".bytes)
  expect sample.line_count() == 3
  expect sample.input().bytes_of([0, 2]) == "a\r\nb".bytes
  expect sample.input().bytes_of([1]) == "\n".bytes
}

test "empty input has no lines" { expect Sample([]).line_count() == 0 }

test "the lines are the input, cut after each newline" (parts: List<u8?>) {
  bytes: List<u8> = parts.map(part => part else '\n')
  sample = Sample(bytes)
  expect sample.input().bytes_of(all_lines(sample.line_count())) == bytes
  for position in 0..sample.line_count() {
    line = sample.line(position)
    expect not line.is_empty() and not line[..line.size - 1].has('\n')
    expect line.ends_with("\n") or position == sample.line_count() - 1
  }
}

test "the input's lines come first, and a last line never runs into another file" {
  sample = Sample("a\nb".bytes, [
    NamedFile { name: "empty", bytes: [] },
    NamedFile { name: "one", bytes: "c".bytes },
    NamedFile { name: "two", bytes: "d\ne\n".bytes },
  ])
  expect all_lines(sample.line_count()).map(at => sample.line(at).utf8_lossy())
    == ["a\n", "b", "c", "d\n", "e\n"]
  expect sample.sections.map(section => section.bytes_of([1, 2, 4]).utf8_lossy())
    == ["b", "", "c", "e\n"]
}

test "all of the lines give each file back" (input: List<u8>, files: List<NamedFile>) {
  sample = Sample(input, files)
  expect sample.sections.map(section => section.bytes_of(all_lines(sample.line_count())))
    == [input] + files.map(file => file.bytes)
}

test "a header is the first line of the input or a file, however short, if headers are asked for" {
  files = [
    NamedFile { name: "empty", bytes: [] },
    NamedFile { name: "open", bytes: "c".bytes },
    NamedFile { name: "blank", bytes: "\nd\n".bytes },
    NamedFile { name: "last", bytes: [] },
  ]
  expect Sample("a\nb".bytes, files, has_headers: true).headers == [0, 2, 3]
  expect Sample([], files, has_headers: true).headers == [0, 1]
  expect Sample([], has_headers: true).headers.is_empty()
  expect Sample("a\nb".bytes, files).headers.is_empty()
}
