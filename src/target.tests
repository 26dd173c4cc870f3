test "only a whole line matches" {
  target = Target("ab")
  expect target.is_in(each("ab\n", "x\nab\ny\n", "x\nab"))
  expect not target.is_in(each("", "a\nb\n", "abc\n", "cab\n", " ab\n", "ab\r\n"))
}

test "an empty line needs a newline" {
  expect Target("").is_in(each("\n", "a\n\nb"))
  expect not Target("").is_in(each("", "a\n", "a"))
}

test "padding can be ignored, but only at the ends" {
  target = Target(" 3 a", ignores_padding: true)
  expect target.is_in(each("3 a\n", "      3 a\n", "\t3 a \r\n"))
  expect not target.is_in(each("3  a\n", "13 a\n", "3 a b\n"))
}

type UpToTwo = Int where 0 <= it <= 2

table Piece | text: Str {
  a         | "a"
  b         | "b"
  space     | " "
  carriage  | "\r"
  newline   | "\n"
}

test "a stream in pieces matches as its split lines do" (
  wanted: [Piece; 2],
  wanted_size: UpToTwo,
  stream: List<Piece>,
  ignores_padding: Bool,
) {
  line = wanted[..wanted_size].map(piece => piece.text).join("").replace("\n", "a")
  var watcher = Watcher(Target(line, ignores_padding))
  for piece in stream { watcher.add(piece.text) }

  text = stream.map(piece => piece.text).join("")
  var lines = text.split('\n').list()
  if lines.last() == "" { _ = lines.pop() }
  expect watcher.has_seen_line()
    == lines.any(other => if ignores_padding { other.trim() == line.trim() } else { other == line })
}
