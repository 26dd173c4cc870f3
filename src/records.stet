// Cuts to try in case the pipeline reads records of a fixed number of rows, as `xargs -n5` does.
// Cutting any other number then misaligns the rest, so the narrowest cut that works gives the size.
import ./sample { Subset }

const max_record_rows = 16

// This is more than two records, and is prime so that it's never a whole number of them.
const gap = 37

pub data Cut { at: Size, width: Size }

// Whether a sweep that cut runs of `width` rows removed so few that records may be in its way.
pub fn has_stalled(width: Size, rows_before: Size, rows_after: Size) -> Bool {
  rows_after >= 4 * max(width, max_record_rows) and rows_before - rows_after < rows_before / 8
}

// For a sweep that has stalled. There are two places to try, since one may be in the record that's
// needed, or be a blank line that the pipeline skips.
pub fn cuts_near_middle(row_count: Size) -> (List<Cut>, List<Cut>) {
  first = (row_count - gap - max_record_rows) / 2
  (cuts_at(first), cuts_at(first + gap))
}

// The first is of a single row, which shows that there's no record to keep whole.
fn cuts_at(at: Size) -> List<Cut> {
  List.filled_by(max_record_rows, nth => Cut { at, width: nth + 1 })
}

// For rows that can't be removed singly, narrowest first. A spare record is at either end of the
// input or a file, or after a first row that's needed. `starts` has where each of those begins.
pub fn cuts_at_ends(rows: Subset, starts: [Size]) -> List<Cut> {
  ends = starts.map(start => rows.count(row => row < start)) + [rows.size]
  var cuts = Set<Cut>()
  for width in 2..=max_record_rows {
    for nth in 0..starts.size {
      (from, to) = (ends[nth], ends[nth + 1])
      if width >= to - from { continue }
      for at in [from, from + 1, to - width] { cuts.add(Cut { at, width }) }
    }
  }

  cuts.keys()
}

// The widths of 1, 2, 4 and more records, as far as `row_count`.
pub fn record_widths(record_rows: Size, row_count: Size) -> List<Size> {
  require record_rows >= 1

  var widths = List<Size>(), width: Int = record_rows
  while width < row_count {
    widths.push(width)
    width *= 2
  }

  widths
}
