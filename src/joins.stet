// Guesses at two lines, from different files or the input, that would be joined into a missing one.
// A good pair has the missing line's words between them, and shares a key that few other lines
// have. The key needn't be in the missing line, and nothing says which field it is.
import xxh { xxh64 }
import ./headers { rows_of }
import ./sample { Sample, Subset, all_lines }
import ./words { each_word, is_separator }

// From each file, only this many of the closest lines are looked at.
const max_rows = 10_000

// How many lines of one file are kept for each key, and how many pairs are made of them.
const max_per_key = 8

// Any field may be the key. To save memory, the keys are divided into shares by their hashes, and
// the rows are read once for each share.
const bytes_per_share = 4 << 20
const max_shares = 8

// `first` is the first row of its file. `words` has a bit for each word of the missing line that it
// has. The words of one u64 all have the same weight.
type Row { line: Size, first: Size, words: List<u64> }

// `rows` are the closest lines that have it, by their places among all of the rows. `order` is how
// many fields come before its first.
type Key { order: Size, rows: List<Size> = [], line_count: Size = 0, last_row: Size? = none }

// Two rows that share a key.
type Pair { left: Size, right: Size, rank: Rank }

// The lowest is best, and the fields count in this order.
type Rank {
  minus_word_weight: Int,  // for the missing line's words that either row has
  is_key_unprinted: Bool,  // whether the missing line lacks the key
  key_line_count: Size,
  key_order: Size,
}

Rank is Ordered

// A way to split a line into fields.
type Split =
  // Every line has the empty key, so the closest lines are paired even if they share no field.
  | empty_key
  | into_words
  | at_blanks
  | whole_line
  | at_separator(u8)

// Returns at most `limit` guesses, with the best first. `pools` has the lines for each of the
// missing line's words.
pub fn guess_joins(
  sample: Sample,
  missing: [u8],
  pools: [Subset],
  limit: Int,
  share_bytes: Size = bytes_per_share,
) -> List<Subset> {
  if limit == 0 or sample.sections.count(section => section.line_count() > 0) < 2 { return [] }

  // A rare word says more than a common one.
  word_weights = pools.map(pool => sample.row_count() / max(pool.size, 1))
  var rows = closest_rows(sample, pools, word_weights)
  weights = mark_words(edit rows, pools, word_weights)

  var missing_fields = Set<u64>()
  each_field(missing, (split, _, field) => {
    if split is not :empty_key { missing_fields.add(xxh64(field)) }
  })

  shares = rows.sum(row => sample.line(row.line).size).ceil_div(share_bytes).clamp(1, max_shares)
  var pairs = List<Pair>()
  for share in 0..shares {
    for hash, key in find_keys(sample, rows, share, shares) {
      pairs.extend(best_pairs(rows, key, missing_fields.has(hash), weights))
    }

    keep_best(edit pairs, limit)
  }

  var guesses = Set<Subset>()
  for pair in pairs {
    (left, right) = (rows[pair.left], rows[pair.right])
    guesses.add([left.line, right.line])

    // The pipeline may skip each file's first row, as it would a header that wasn't declared.
    guesses.add(Set.of([left.first, left.line, right.first, right.line]).keys())
  }

  guesses.keys().first_items(limit)
}

// Returns each file's rows in turn, closest first, with no words marked yet.
fn closest_rows(sample: Sample, pools: [Subset], weights: [Int]) -> List<Row> {
  var totals = List.filled(sample.line_count(), 0)
  for word, pool in pools {
    for line in pool { totals[line] += weights[word] }
  }

  sample.sections.flat_map(section => {
    var lines =
      rows_of(all_lines(section.line_count()).map(nth => Size(section.first + nth)), sample.headers)
    first = lines.first() else return []
    lines.sort_by_int(line => -totals[line])
    lines.first_items(max_rows).map(line => Row { line, first, words: [] })
  })
}

// Fills in each row's `words`, and returns the weight that goes with each u64 of them.
fn mark_words(edit rows: List<Row>, pools: [Subset], word_weights: [Int]) -> List<Int> {
  places = Map.of(all_lines(rows.size), at => (rows[at].line, at))
  var weights = List<Int>()
  for weight, words in all_lines(pools.size).group_by(word => word_weights[word]) {
    for chunk in words.chunks(64) {
      for edit row in rows { row.words.push(0) }
      for bit, word in chunk {
        for line in pools[word] {
          if places.get(line) is some(at) { rows[at].words[weights.size] |= u64(1) << bit }
        }
      }

      weights.push(weight)
    }
  }

  weights
}

// Returns one share of the keys, by their hashes.
fn find_keys(sample: Sample, rows: [Row], share: Int, shares: Int) -> Map<u64, Key> {
  var keys = Map<u64, Key>(), seen = Set<(u64, Split, Size)>(), order = 0
  for at, row in rows {
    if at > 0 and rows[at - 1].first != row.first { seen.clear() }
    each_field(sample.line(row.line), (split, column, field) => {
      hash = xxh64(field)
      if hash.mul_high(u64(shares)) == u64(share) {
        edit key = keys.get_or_insert(hash, Key { order })
        if key.last_row != at { key.line_count += 1 }
        key.last_row = at

        // A key of 5 mustn't be crowded out by all the lines that have 5 in another column.
        if key.has_room_for(rows, at) and (split is :empty_key or seen.add((hash, split, column))) {
          key.rows.push_unique(at)
        }
      }

      order += 1
    })
  }

  keys
}

fn Key.has_room_for(self, rows: [Row], at: Size) -> Bool {
  @rows.size < max_per_key or rows[@rows[@rows.size - max_per_key]].first != rows[at].first
}

// Splits the line in every way, and gives `handle` each field with its column.
fn each_field(untrimmed: [u8], handle: fn(Split, Size, [u8])) {
  line = untrimmed.trim()
  handle(:empty_key, 0, [])
  each_word(line, (column, word) => handle(:into_words, column, word))
  for column, field in line.words() { handle(:at_blanks, column, field) }
  handle(:whole_line, 0, line)

  var is_done = [false; 128]
  for separator in line {
    if is_separator(separator) and not replace(edit is_done[separator], true) {
      for column, field in line.split(separator) {
        handle(:at_separator(separator), column, field.trim())
      }
    }
  }
}

fn best_pairs(rows: [Row], key: Key, is_in_missing_line: Bool, weights: [Int]) -> List<Pair> {
  var pairs = List<Pair>()
  for nth, right in key.rows {
    for left in key.rows[..nth] {
      if rows[left].first == rows[right].first { continue }
      var word_weight = 0
      for at, weight in weights {
        word_weight += weight * (rows[left].words[at] | rows[right].words[at]).count_ones()
      }

      rank = Rank {
        minus_word_weight: -word_weight,
        is_key_unprinted: not is_in_missing_line,
        key_line_count: key.line_count,
        key_order: key.order,
      }

      pairs.push(Pair { left, right, rank })
    }
  }

  pairs.sort_by_int(pair => pair.rank.minus_word_weight)
  pairs.first_items(max_per_key)
}

// Leaves at most `limit` pairs, best first, and no two of the same rows.
fn keep_best(edit pairs: List<Pair>, limit: Int) {
  pairs.sort_by(pair => pair.rank)
  var kept = Set<(Size, Size)>()
  pairs.retain(pair => kept.size < limit and kept.add((pair.left, pair.right)))
}
