fn record(pieces: [Str], max_lines: Size) -> Recording {
  var recording = Recording(Target("x"), max_lines)
  for piece in pieces { recording.add(piece) }
  recording
}

test "a short stream is kept whole" {
  recording = record(["a\nb", "c"], max_lines: 2)
  expect recording.kept == "a\nbc".bytes and recording.is_whole()
  expect recording.line_count() == 2 and not recording.has_target()
}

test "later lines are counted and searched, but not kept" {
  recording = record(["a\nb\n", "x\n"], max_lines: 2)
  expect recording.kept == "a\nb\n".bytes and not recording.is_whole()
  expect recording.line_count() == 3 and recording.has_target()
}

test "an endless line is cut" {
  recording = record(["a".repeat(5000)], max_lines: 2)
  expect recording.kept.size == 2048 and not recording.is_whole() and recording.line_count() == 1
}
