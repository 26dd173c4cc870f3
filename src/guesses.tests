fn guesses_for(missing: Str, lines: [Str], limit: Size = 1000) -> Guesses {
  text = lines.map(line => "{line}\n").join("")
  Guesses(Sample(text.bytes), Target(missing), limit)
}

fn Guesses.subsets(self) -> List<Subset> { List.filled_by(@count(), nth => @subset(nth)) }

// A long sample of filler, with these lines at these positions.
fn sample_with(lines: [(Size, Str)]) -> List<Text> {
  var sample = List.filled_by(5000, at => "filler{at}")
  for (at, line) in lines { sample[at] = line }
  sample
}

test "the likely source is the line itself, or else one with all of its words" {
  expect guesses_for("a b", ["a", "B, a!", "a b"]).likely_source == 2
  expect guesses_for("a b", ["a", "B, a!", "ab"]).likely_source == 1
  expect guesses_for("a b", ["a", "b"]).likely_source is none
  expect guesses_for("", ["-", ""]).likely_source == 1
}

test "a close line is tried alone, and with its neighbors" {
  subsets = guesses_for("key value", sample_with([(3000, "key")]), limit: 10).subsets()
  expect subsets.has([3000]) and subsets.has([3000, 3001])
}

test "lines that share a word are tried together, however far apart they are" {
  sample = sample_with([(5, "bob 10"), (2000, "bob 5"), (4000, "bob 20")])
  expect guesses_for("bob 30", sample).subsets().has([5, 4000])
}

test "a number is tried as a count of such lines" {
  sample = sample_with(List.filled_by(100, nth => (nth * 7, "fig")))
  expect guesses_for("37 fig", sample).subsets().has(List.filled_by(37, nth => nth * 7))
}

test "every subset of a small sample is tried" {
  expect Set.of(guesses_for("x", ["a", "b", "c", "d", "e"]).subsets()).size == 32
}

table Line | text: Str {
  blank    | ""
  a        | "a"
  pair     | "a 2"
  huge     | "b 99999999999999999999"
}

test "guesses keep to the limit, and to the sample's order" (
  missing: Line,
  lines: List<Line>,
  limit: u8,
) {
  subsets = guesses_for(missing.text, lines.map(line => line.text), limit).subsets()
  expect subsets.size <= limit
  for subset in subsets {
    expect subset == all_lines(lines.size).filter(line => subset.has(line))
  }
}
