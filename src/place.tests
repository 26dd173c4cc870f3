import ./sample { NamedFile }

fn position(typed: Str) -> Size {
  sample = Sample("a\nb".bytes, [
    NamedFile { name: "one", bytes: "c\nd\n".bytes },
    NamedFile { name: "empty", bytes: [] },
    NamedFile { name: "one:2", bytes: "e\n".bytes },
  ])
  (Place.read(typed) else panic("it's a place")).position_in(sample)
}

test "a place is split at its last colon, and counts within its own file" {
  expect ["1", "2", "one:1", "one:2", "one:2:1"].map(typed => position(typed)) == [0, 1, 2, 3, 4]
  expect Place.read(each("", "one", "one:", "one:x", "1:one")) is none
}

test "a place never spills into another file" {
  expect position(
    each("0", "3", "one:0", "one:-1", "one:3", "empty:1", "other:1", ":1")
  ) fails NotInSample { .. }
}
