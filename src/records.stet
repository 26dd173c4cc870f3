// How to cut rows in case the pipeline reads records of a fixed number of rows, as `xargs -n5`
// does. Cutting any other number then misaligns the rest, so the narrowest cut that works gives the
// size.
part of shrink

const max_record_rows = 16

// This is more than two records, and is prime so that it's never a whole number of them.
const gap = 37

type Cut { at: Size, width: Size }

// The widths to sweep with while no record is known: 2, 3, 4, 6, 8, 12 and so on. The multiples of
// 3 cut the records of a stage such as `paste - - -` without a search for their size.
fn run_widths(row_count: Size) -> List<Size> {
  var widths = List<Size>(), width = 2
  while width < row_count {
    widths.extend([width, width + width / 2])
    width *= 2
  }

  widths
}

// Whether a sweep that cut runs of `width` rows removed so few that records may be in its way.
fn has_stalled(width: Size, rows_before: Size, rows_after: Size) -> Bool {
  // Fewer than four runs may well each have a row that's needed. And four of the longest records
  // leave room for both of the places that `look_for_records` tries.
  kept_many = rows_after >= 4 * max(width, max_record_rows)

  // Of four runs, one that goes is a quarter of the rows. Less than half of that is no real
  // progress, and may be just the short run at the end, which misaligns nothing.
  cut_few = rows_before - rows_after < rows_before / 8
  kept_many and cut_few
}

// For a sweep that has stalled. It only looks if there are fewer rows than `look_below`, and then
// lowers that.
fn Cutter.look_for_records(edit self, edit look_below: Int) {
  row_count = @rows.size
  if row_count >= look_below { return }

  // There are two places to try near the middle, since one may be in the record that's needed, or
  // be a blank line that the pipeline skips.
  middle = (row_count - gap - max_record_rows) / 2
  found = @cut_records(cuts_at(middle))
  if found is not :records { _ = @cut_records(cuts_at(middle + gap)) }

  // Where nothing can be cut, this takes many trials, so it isn't soon tried again.
  look_below = if found is :nothing { row_count / 2 } else { row_count }
}

// For rows that can't be removed singly. Returns whether it removed any.
fn Cutter.cut_spare_record(edit self, starts: [Size]) -> Bool {
  claim if succeeds and not result { @rows == old @rows }

  @cut_records(cuts_at_ends(@rows, starts)) is :records
}

// What the effect turned out to survive the removal of.
type Removable = nothing | single_row | records

// Takes the first of `cuts` that the effect survives to be a record, unless it's a single row, and
// then removes as many records of that size as it can.
fn Cutter.cut_records(edit self, cuts: [Cut]) -> Removable {
  claim if succeeds and result is not :records { @rows == old @rows }
  claim if succeeds and result is :records { @rows.size < (old @rows).size }

  kept = @first_good_cut(cuts) else return :nothing
  record_rows = @rows.size - kept.size
  if record_rows == 1 { return :single_row }

  @rows = kept
  for width in reverse record_widths(record_rows, @rows.size) {
    invariant @lab.has_paid_since(old @lab) and @is_cut_from(old self)

    if width < @rows.size { _ = @sweep(width) }
  }

  :records
}

// Returns the rows that it would leave.
fn Cutter.first_good_cut(edit self, cuts: [Cut]) -> Subset? {
  claim if succeeds and result is some(kept) {
    @effect.was_shown(@lab, headed(kept, @headers))
      and is_ascending(kept)
      and has_every(@rows, kept)
      and kept.size < @rows.size
  }

  for batch in cuts.chunks(@lab.jobs) {
    invariant @lab.has_paid_since(old @lab) and @is_cut_from(old self)

    candidates = batch.map(cut => with_headers(without(@rows, cut.at, cut.width), @headers))
    if @effect.judge(edit @lab, candidates).find(:holds) is some(nth) {
      return without(@rows, batch[nth].at, batch[nth].width)
    }
  }

  none
}

// The first is of a single row, which shows that there's no record to keep whole.
fn cuts_at(at: Size) -> List<Cut> {
  List.filled_by(max_record_rows, nth => Cut { at, width: nth + 1 })
}

// Narrowest first. A spare record is at either end of the input or a file, or after a first row
// that's needed. `starts` has where each of those begins.
fn cuts_at_ends(rows: Subset, starts: [Size]) -> List<Cut> {
  ends = starts.map(start => rows.count(row => row < start)) + [rows.size]
  var cuts = Set<Cut>()
  for width in 2..=max_record_rows {
    for nth in 0..starts.size {
      (from, to) = (ends[nth], ends[nth + 1])
      if width >= to - from { continue }
      for at in [from, from + 1, to - width] { cuts.add(Cut { at, width }) }
    }
  }

  cuts.keys()
}

// The widths of 1, 2, 4 and more records, as far as `row_count`.
fn record_widths(record_rows: Size, row_count: Size) -> List<Size> {
  require record_rows >= 1

  var widths = List<Size>(), width: Int = record_rows
  while width < row_count {
    widths.push(width)
    width *= 2
  }

  widths
}
