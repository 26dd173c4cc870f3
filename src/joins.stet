// Guesses at two lines, from different files or the input, that would be joined into a missing one.
// A good pair has the missing line's words between them, and shares a key that few other lines
// have. The key needn't be in the missing line, and nothing says which field it is.
import ./headers { rows_of }
import ./sample { Sample, Subset, all_lines }
import ./words { is_separator, words_of }

// From each file, only this many of the closest lines are looked at.
const max_rows = 10_000

// How many lines of one file are kept for each key, and how many pairs are made of them.
const max_per_key = 8

// `first` is the first row of its file. `words` are those of the missing line that it has.
type Row { line: Size, first: Size, words: List<Size> }

// `rows` are the closest lines that have it, by their places among all of the rows.
type Key { rows: List<Size> = [], line_count: Size = 0, last_row: Size? = none }

// The lowest rank is best. It goes by the words that the two rows have, then by whether their key
// is in the missing line, and then by how rare it is.
type Pair { left: Size, right: Size, rank: (Int, Bool, Size) }

// Returns at most `limit` guesses, with the best first. `pools` has the lines for each of the
// missing line's words.
pub fn guess_joins(sample: Sample, missing: [u8], pools: [Subset], limit: Size) -> List<Subset> {
  if limit == 0 or sample.sections.count(section => section.line_count() > 0) < 2 { return [] }

  // A rare word says more than a common one.
  weights = pools.map(pool => sample.row_count() / max(pool.size, 1))
  rows = closest_rows(sample, pools, weights)

  missing_fields = Set.of(ways_to_split(missing.trim()).flat_map(((_, fields)) => fields))
  var pairs = List<Pair>()
  for text, key in find_keys(sample, rows) {
    pairs.extend(best_pairs(rows, key, missing_fields.has(text), weights))
  }

  pairs.sort_by(pair => pair.rank)

  var guesses = Set<Subset>()
  for pair in pairs {
    if guesses.size >= limit { break }
    (left, right) = (rows[pair.left], rows[pair.right])
    guesses.add([left.line, right.line])

    // The pipeline may skip each file's first row, as it would a header that wasn't declared.
    guesses.add(Set.of([left.first, left.line, right.first, right.line]).keys())
  }

  guesses.keys().first_items(limit)
}

// Returns each file's rows in turn, closest first.
fn closest_rows(sample: Sample, pools: [Subset], weights: [Int]) -> List<Row> {
  var words = List.filled(sample.line_count(), List<Size>())
  for word, pool in pools {
    for line in pool { words[line].push(word) }
  }

  sample.sections.flat_map(section => {
    var lines =
      rows_of(all_lines(section.line_count()).map(nth => Size(section.first + nth)), sample.headers)
    first = lines.first() else return []
    lines.sort_by_int(line => -words[line].sum(word => weights[word]))
    lines.first_items(max_rows).map(line => Row { line, first, words: words[line] })
  })
}

fn find_keys(sample: Sample, rows: [Row]) -> Map<List<u8>, Key> {
  var keys = Map<List<u8>, Key>(), seen = Set<(Size, u8, Size, List<u8>)>()
  for at, row in rows {
    // Every line has the empty key, so the closest lines are paired even if they share no field.
    keys.get_or_insert([], Key {}).add(rows, at, is_wanted: true)

    // A key of 5 mustn't be crowded out by all the lines that have 5 in another column.
    for (separator, fields) in ways_to_split(sample.line(row.line).trim()) {
      for column, field in fields {
        is_first_in_column = seen.add((row.first, separator, column, field))
        keys.get_or_insert(field, Key {}).add(rows, at, is_wanted: is_first_in_column)
      }
    }
  }

  keys
}

// Counts a row that has this key, and keeps it if it's wanted and there's room.
fn Key.add(edit self, rows: [Row], at: Size, is_wanted: Bool) {
  if @last_row != at { @line_count += 1 }
  @last_row = at
  if is_wanted and @rows.count(kept => rows[kept].first == rows[at].first) < max_per_key {
    @rows.push_unique(at)
  }
}

// Into words, at blanks, not at all, and at each separator that it has. Each way has its own byte.
fn ways_to_split(line: [u8]) -> List<(u8, List<List<u8>>)> {
  var ways: List<(u8, List<List<u8>>)> = [
    ('w', words_of(line)),
    ('b', line.words().map(field => copy field)),
    ('n', [line]),
  ]
  for separator in Set.of(line.filter(byte => is_separator(byte))) {
    ways.push((separator, line.split(separator).map(field => copy field.trim())))
  }

  ways
}

fn best_pairs(rows: [Row], key: Key, is_in_missing_line: Bool, weights: [Int]) -> List<Pair> {
  var pairs = List<Pair>()
  for nth, right in key.rows {
    for left in key.rows[..nth] {
      if rows[left].first == rows[right].first { continue }
      extra_words = rows[right].words.filter(word => not rows[left].words.has(word))
      weight = (rows[left].words + extra_words).sum(word => weights[word])
      pairs.push(Pair { left, right, rank: (-weight, not is_in_missing_line, key.line_count) })
    }
  }

  pairs.sort_by(pair => pair.rank)
  pairs.first_items(max_per_key)
}
