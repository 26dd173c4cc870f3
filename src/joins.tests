import random
import ./sample { NamedFile }
import ./words { words_of }

const odd_fields: List<Text> = ["", "a", "A", "b c", "1.5", "1", "5", "é", "-", " a ", "k-1"]
const separators: List<Text> = [",", ",", " ", "\t", ":"]

fn random_line(edit rng: random.Rng, max_columns: Int) -> Text {
  row = List.filled_by(1 + rng.below(max_columns), _ => if rng.below(3) == 0 {
    odd_fields[rng.below(odd_fields.size)]
  } else {
    "{rng.below(8 * max_columns)}"
  })

  row.join(separators[rng.below(separators.size)])
}

test "the guesses are those of the plain version, in the same order" (seed: u64, limit: u8) {
  set_time_limit(120s)
  var rng = random.new(seed)
  max_columns = [2, 5, 150][rng.below(3)]
  texts = List.filled_by(
    3,
    _ => List
      .filled_by(rng.below(25), _ => "{random_line(edit rng, max_columns)}\n")
      .join("")
      .into_bytes(),
  )
  files = texts[1..].map(bytes => NamedFile { name: "file", bytes })
  sample = Sample(texts[0], files, has_headers: rng.below(2) == 1)
  missing = random_line(edit rng, 3 * max_columns)
  own_words = all_lines(sample.line_count()).map(line => Set.of(words_of(sample.line(line))))
  rows = rows_of(all_lines(sample.line_count()), sample.headers)
  pools = Set.of(words_of(missing)).keys().map(word => rows.filter(row => own_words[row].has(word)))
  share_bytes = 1 + rng.below(2000)
  expect guess_joins(sample, missing, pools, limit, share_bytes)
    == plain_joins(sample, missing, pools, limit)
}

// The rest is `guess_joins` with no thought for time or memory.
type PlainRow { line: Size, first: Size, words: List<Size> }

type PlainKey { rows: List<Size> = [], line_count: Size = 0, last_row: Size? = none }

type PlainPair { left: Size, right: Size, rank: (Int, Bool, Size) }

fn plain_joins(sample: Sample, missing: [u8], pools: [Subset], limit: Size) -> List<Subset> {
  if limit == 0 or sample.sections.count(section => section.line_count() > 0) < 2 { return [] }

  weights = pools.map(pool => sample.row_count() / max(pool.size, 1))
  rows = plain_rows(sample, pools, weights)

  missing_fields = Set.of(plain_splits(missing.trim()).flat_map(((_, fields)) => fields))
  var pairs = List<PlainPair>()
  for text, key in plain_keys(sample, rows) {
    pairs.extend(plain_pairs(rows, key, missing_fields.has(text), weights))
  }

  pairs.sort_by(pair => pair.rank)

  var guesses = Set<Subset>()
  for pair in pairs {
    if guesses.size >= limit { break }
    (left, right) = (rows[pair.left], rows[pair.right])
    guesses.add([left.line, right.line])

    guesses.add(Set.of([left.first, left.line, right.first, right.line]).keys())
  }

  guesses.keys().first_items(limit)
}

fn plain_rows(sample: Sample, pools: [Subset], weights: [Int]) -> List<PlainRow> {
  var words = List.filled(sample.line_count(), List<Size>())
  for word, pool in pools {
    for line in pool { words[line].push(word) }
  }

  sample.sections.flat_map(section => {
    var lines =
      rows_of(all_lines(section.line_count()).map(nth => Size(section.first + nth)), sample.headers)
    first = lines.first() else return []
    lines.sort_by_int(line => -words[line].sum(word => weights[word]))
    lines.first_items(max_rows).map(line => PlainRow { line, first, words: words[line] })
  })
}

fn plain_keys(sample: Sample, rows: [PlainRow]) -> Map<List<u8>, PlainKey> {
  var keys = Map<List<u8>, PlainKey>(), seen = Set<(Size, u8, Size, List<u8>)>()
  for at, row in rows {
    keys.get_or_insert([], PlainKey {}).add(rows, at, is_wanted: true)

    for (separator, fields) in plain_splits(sample.line(row.line).trim()) {
      for column, field in fields {
        is_first_in_column = seen.add((row.first, separator, column, field))
        keys.get_or_insert(field, PlainKey {}).add(rows, at, is_wanted: is_first_in_column)
      }
    }
  }

  keys
}

fn PlainKey.add(edit self, rows: [PlainRow], at: Size, is_wanted: Bool) {
  if @last_row != at { @line_count += 1 }
  @last_row = at
  if is_wanted and @rows.count(kept => rows[kept].first == rows[at].first) < max_per_key {
    @rows.push_unique(at)
  }
}

fn plain_splits(line: [u8]) -> List<(u8, List<List<u8>>)> {
  var ways: List<(u8, List<List<u8>>)> = [
    ('w', words_of(line)),
    ('b', line.words().map(field => copy field)),
    ('n', [line]),
  ]
  for separator in Set.of(line.filter(byte => is_separator(byte))) {
    ways.push((separator, line.split(separator).map(field => copy field.trim())))
  }

  ways
}

fn plain_pairs(
  rows: [PlainRow],
  key: PlainKey,
  is_in_missing_line: Bool,
  weights: [Int],
) -> List<PlainPair> {
  var pairs = List<PlainPair>()
  for nth, right in key.rows {
    for left in key.rows[..nth] {
      if rows[left].first == rows[right].first { continue }
      extra_words = rows[right].words.filter(word => not rows[left].words.has(word))
      weight = (rows[left].words + extra_words).sum(word => weights[word])
      pairs.push(PlainPair { left, right, rank: (-weight, not is_in_missing_line, key.line_count) })
    }
  }

  pairs.sort_by(pair => pair.rank)
  pairs.first_items(max_per_key)
}
