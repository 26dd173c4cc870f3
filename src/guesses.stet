// Guesses at which input lines would produce a line that's missing. There are too many subsets to
// try them all, so this goes by the words that a line shares with the missing one. A bad guess only
// wastes a trial. Headers are left out, since the search adds them to every guess.
import ./headers { rows_of }
import ./joins { guess_joins }
import ./sample { Sample, Subset, all_lines, is_in_order }
import ./target { Target }
import ./words { each_word, words_of }

const max_close_lines = 8
const max_early_joins = 8  // those that are tried before any close line alone
const max_word_pools = 3
const max_neighbors = 2  // on each side of a close line

// Joins get at most one in this many guesses, since the line may not come from a join at all.
const guesses_per_join = 4

// Every subset of a pool of this size is tried.
const max_small_pool = 8

// A guess picks lines from a pool by their places in it. It's kept in this form because a subset
// can be as large as the sample.
type Pick = only(Span) | all_but(Span) | by_bits(Int) | listed(Places)
data Span { from: Size, to: Size } where from <= to

type Places = List<Size>
  where every at in 0..it.size {
    every later in at + 1..it.size { it[at] < it[later] }
  }

type Guess { pool: Size, pick: Pick }

// The first pool is all of the rows, and each of the others is the rows that have a certain word.
// `likely_source` is the closest line that has every word of the missing one.
pub type Guesses {
  pools: List<Subset>,
  guesses: List<Guess>,
  pub readonly line_count: Size,
  pub readonly likely_source: Size?,
}
  claim every pool in @pools { is_in_order(pool, @line_count) }
  claim if @likely_source is some(line) { line < @line_count }

// Makes at most `limit` guesses, with the best first.
pub fn Guesses.new(sample: Sample, target: Target, limit: Int) -> Guesses {
  claim result.line_count == sample.line_count()

  words = Set.of(words_of(target.line)).keys()
  (matches, word_pools) = find_matches(sample, target, words)
  pools = choose_pools(sample, word_pools)
  close = close_places(matches, sample.headers)
  joins = join_picks(sample, target, word_pools, limit)
  likeliest = joins.first_items(max_early_joins) + picks_around(close, sample.row_count()) + joins
  counts = words.filter_map(word => Size.of(try word.to_int()))
  guesses = share_out(limit, likeliest, pools, counts)
  likely_source = matches.first_where(found => found.shared_words == words.size)?.line
  Guesses { pools, guesses, line_count: sample.line_count(), likely_source }
}

pub fn Guesses.count(self) -> Size { @guesses.size }

pub fn Guesses.subset(self, nth: Size) -> Subset {
  claim is_in_order(result, @line_count)

  pool = @pools[@guesses[nth].pool]
  match @guesses[nth].pick {
    :only(Span { from, to }) => pool[from..to]
    :all_but(Span { from, to }) => pool[..from] + pool[to..]
    :by_bits(bits) => all_lines(pool.size).filter(at => (bits >> at) % 2 == 1).map(at => pool[at])
    :listed(places) => places.map(at => pool[at])
  }
}

// Where these rows are in the first pool.
fn places_of(rows: [Size], headers: [Size]) -> List<Size> {
  rows.map(row => row - headers.count(header => header < row))
}

type Match { line: Size, is_exact: Bool, shared_words: Size }

// Returns the lines that resemble the target, closest first, and a pool for each of its words.
fn find_matches(sample: Sample, target: Target, words: [List<u8>]) -> (List<Match>, List<Subset>) {
  claim every found in result.0 { found.line < sample.line_count() }
  claim every pool in result.1 { is_in_order(pool, sample.line_count()) }

  places = Map.of(all_lines(words.size), at => (words[at], at))
  var matches = List<Match>(), pools = List.filled(words.size, Subset())
  for line in 0..sample.line_count() {
    invariant pools.size == words.size and every pool in pools { is_in_order(pool, line) }

    var shared = Set<Size>()
    each_word(sample.line(line), (_, word) => {
      if places.get(word) is some(at) { shared.add(at) }
    })

    if not sample.headers.has(line) {
      for at in shared {
        invariant pools.size == words.size and every nth in 0..pools.size {
          is_in_order(pools[nth], if _rest.has(nth) { line } else { line + 1 })
        }

        pools[at].push(line)
      }
    }

    shared_words = shared.size
    is_exact = shared_words == words.size and target.is_in(sample.line(line))
    if is_exact or shared_words > 0 { matches.push(Match { line, is_exact, shared_words }) }
  }

  matches.sort_by(found => (not found.is_exact, -found.shared_words))
  (matches, pools)
}

// Where the closest rows are in the first pool.
fn close_places(matches: [Match], headers: [Size]) -> List<Size> {
  closest = matches.first_items(max_close_lines + headers.size).map(found => found.line)
  places_of(rows_of(closest, headers).first_items(max_close_lines), headers)
}

fn choose_pools(sample: Sample, word_pools: [Subset]) -> List<Subset> {
  [rows_of(all_lines(sample.line_count()), sample.headers)] + rarest(word_pools, sample.row_count())
}

// Returns the pools of the rarest words, rarest last.
fn rarest(take pools: List<Subset>, row_count: Size) -> List<Subset> {
  pools.retain(pool => 0 < pool.size < row_count)
  pools.sort_by(pool => -pool.size)
  pools.last_items(max_word_pools)
}

// Returns at most `limit` guesses. The `likeliest` picks, which are from the first pool, come
// first, and the pools share what's left of the limit.
fn share_out(limit: Int, likeliest: [Pick], pools: [Subset], counts: [Size]) -> List<Guess> {
  var guesses = Set<Guess>()
  for pick in likeliest { guesses.add(Guess { pool: 0, pick }) }

  for pool, lines in reverse pools {
    // Each pool that's left gets an equal share.
    share = max(limit - guesses.size, 0) / (pool + 1)
    for pick in picks_from(lines.size, counts, share) { guesses.add(Guess { pool, pick }) }
  }

  guesses.keys().first_items(limit)
}

// The joins' share of `limit` guesses, as picks from the first pool.
fn join_picks(sample: Sample, target: Target, word_pools: [Subset], limit: Int) -> List<Pick> {
  guess_joins(sample, target.line, word_pools, limit: max(limit, 0).ceil_div(guesses_per_join))
    .map(lines => Pick.listed(places_of(lines, sample.headers)))
}

// No lines at all, each close line alone, and then each with its neighbors, for a stage that joins
// lines or prints context.
fn picks_around(close: [Size], row_count: Size) -> List<Pick> {
  var picks: List<Pick> = [:only(Span { from: 0, to: 0 })]
  for before in 0..=max_neighbors {
    for after in 0..=max_neighbors {
      for line in close {
        picks.push(:only(Span {
          from: max(line - before, 0),
          to: min(line + 1 + after, row_count),
        }))
      }
    }
  }

  picks
}

// Returns at most `limit` picks from a pool of `size` lines.
fn picks_from(size: Size, counts: [Size], limit: Int) -> List<Pick> {
  if size <= max_small_pool {
    return List.filled_by(min((1 << size) - 1, limit), nth => :by_bits(nth + 1))
  }

  // A number in the missing line may be a count, as from uniq -c.
  var picks: List<Pick> =
    counts.filter(count => count < size).map(count => :only(Span { from: 0, to: count }))
  picks.push(:only(Span { from: 0, to: size }))

  // Each half and the rest without it, then each quarter, and so on down to single lines.
  var width = size
  while width > 1 and picks.size < limit {
    width = width.ceil_div(2)
    for nth in 0..size.ceil_div(width) {
      span = Span { from: nth * width, to: min((nth + 1) * width, size) }
      picks.extend([:only(span), :all_but(span)])
    }
  }

  picks.truncate(limit)
  picks
}
