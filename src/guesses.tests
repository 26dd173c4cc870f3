import ./sample { NamedFile }

fn guesses_for(missing: Str, lines: [Str], limit: Size = 1000) -> Guesses {
  text = lines.map(line => "{line}\n").join("")
  Guesses(Sample(text.bytes), Target(missing), limit)
}

fn Guesses.subsets(self) -> List<Subset> { List.filled_by(@count(), nth => @subset(nth)) }

// A long sample of filler, with these lines at these positions.
fn sample_with(lines: [(Size, Str)]) -> List<Text> {
  var sample = List.filled_by(5000, at => "filler{at}")
  for (at, line) in lines { sample[at] = line }
  sample
}

test "the likely source is the line itself, or else one with all of its words" {
  expect guesses_for("a b", ["a", "B, a!", "a b"]).likely_source == 2
  expect guesses_for("a b", ["a", "B, a!", "ab"]).likely_source == 1
  expect guesses_for("a b", ["a", "b"]).likely_source is none
  expect guesses_for("", ["-", ""]).likely_source == 1
}

test "a close line is tried alone, and with its neighbors" {
  subsets = guesses_for("key value", sample_with([(3000, "key")]), limit: 10).subsets()
  expect subsets.has([3000]) and subsets.has([3000, 3001])
}

test "lines that share a word are tried together, however far apart they are" {
  sample = sample_with([(5, "bob 10"), (2000, "bob 5"), (4000, "bob 20")])
  expect guesses_for("bob 30", sample).subsets().has([5, 4000])
}

test "a number is tried as a count of such lines" {
  sample = sample_with(List.filled_by(100, nth => (nth * 7, "fig")))
  expect guesses_for("37 fig", sample).subsets().has(List.filled_by(37, nth => nth * 7))
}

test "every subset of a small sample is tried" {
  expect Set.of(guesses_for("x", ["a", "b", "c", "d", "e"]).subsets()).size == 32
}

table Line | text: Str {
  blank    | ""
  a        | "a"
  pair     | "a 2"
  huge     | "b 99999999999999999999"
}

test "guesses keep to the limit, and to the sample's order" (
  missing: Line,
  lines: List<Line>,
  limit: u8,
) {
  subsets = guesses_for(missing.text, lines.map(line => line.text), limit).subsets()
  expect subsets.size <= limit
  for subset in subsets {
    expect subset == all_lines(lines.size).filter(line => subset.has(line))
  }
}

fn sample_of(sections: [List<Text>], has_headers: Bool = false) -> Sample {
  texts = sections.map(lines => copy lines.map(line => "{line}\n").join("").bytes)
  files = texts[1..].map(bytes => NamedFile { name: "file", bytes })
  Sample(texts[0], files, has_headers)
}

fn guesses_across(missing: Str, sections: [List<Text>], limit: Size) -> List<Subset> {
  Guesses(sample_of(sections), Target(missing), limit).subsets()
}

test "so do guesses across files" (missing: Line, sections: [List<Line>; 3], limit: u8) {
  lines = sections.map(section => section.map(line => copy line.text))
  subsets = guesses_across(missing.text, lines, limit)
  expect subsets.size <= limit
  for subset in subsets {
    expect subset == all_lines(lines.sum(own => own.size)).filter(line => subset.has(line))
  }
}

test "headers change no guess, whatever they have in them" (
  missing: Line,
  sections: [List<Line>; 3],
  limit: u8,
) {
  tables = sections.map(section => section.map(line => copy line.text))
  sample = sample_of(tables, has_headers: true)
  rows = all_lines(sample.line_count()).filter(line => not sample.headers.has(line))
  bare = tables.map(lines => copy lines.last_items(max(lines.size - 1, 0)))
  expect Guesses(sample, Target(missing.text), limit).subsets()
    == guesses_across(missing.text, bare, limit).map(subset => subset.map(at => rows[at]))
}

test "a header may be the likely source" {
  sample = sample_of([["a b", "a", "B, a!"]], has_headers: true)
  expect Guesses(sample, Target("a b"), limit: 10).likely_source == 0
}

// Two files, and a line that's joined from them.
type Join =
  | rare_words
  | key_left_out
  | key_of_common_words
  | key_of_no_words
  | key_in_another_column
  | shared_dates
  | key_in_other_case

const joined_order = 4321

// Returns the nth line of each file, and the line that they're joined into. Only the nth line of
// the other file has the key, and only `joined_order` has both "ink" and "bob".
fn Join.lines(self, nth: Int) -> (Text, Text, Text) {
  item = if nth % 2 == 1 { "ink" } else { "pen" }
  user = if nth % 2 == 0 or nth == joined_order { "bob" } else { "ann" }
  bits = nth.to_radix(2, 13)
  dotted = bits.replace("0", "0.").replace("1", "1.")
  signs = bits.replace("0", "-").replace("1", "+")
  match self {
    :rare_words =>
      ("{nth} a{nth} b{nth}", "{nth} c{nth} d{nth}", "{nth} a{nth} b{nth} c{nth} d{nth}")
    :key_left_out => ("{item},k-{nth}", "k-{nth}\t{user}\r", "{item} {user}")
    :key_of_common_words => ("{dotted} ink", "{dotted} bob", "{dotted} ink bob")
    :key_of_no_words => ("{signs} ink", "{signs} bob", "{signs} ink bob")
    :key_in_another_column => ("{nth} ink {joined_order}", "{nth} bob", "{nth} ink bob")
    :shared_dates => ("{nth} {item} d{nth / 4}", "{nth} {user} d{nth / 4}", "{item} {user}")
    :key_in_other_case => ("K{nth} {item}", "k{nth} {user}", "{item} {user}")
  }
}

test "a line that's joined from two files of 5,000 lines is among the first guesses" {
  set_time_limit(120s)
  join = each(Join.all)
  orders = List.filled_by(5000, nth => join.lines(nth).0)
  users = List.filled_by(5000, nth => join.lines(4999 - nth).1)
  subsets = guesses_across(join.lines(joined_order).2, [orders, [], users], limit: 32)
    .first_items(max_early_joins)
  expect subsets.has([joined_order, 9999 - joined_order])

  // It's also tried with each file's header.
  expect subsets.has([0, joined_order, 5000, 9999 - joined_order])
}

test "the closest lines of two files are tried together, even with no key" {
  left = sample_with([(3000, "ink")])
  right = sample_with([(7, "bob")])
  expect guesses_across("ink bob", [left, right], limit: 8).has([3000, 5007])
}
