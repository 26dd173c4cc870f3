// Why a sweep of single rows that removes nothing has judged every row of the example.
part of shrink

// Whether each of the first `count` rows is needed or in doubt, going by trials with the headers.
spec fn is_swept(
  lab: Lab,
  effect: Effect,
  headers: [Size],
  rows: [Size],
  count: Int,
  doubtful: [Size],
) -> Bool {
  count <= rows.size
    and (every at in 0..count {
      doubtful.has(rows[at]) or effect.was_lost(lab, headed(all_but(rows, at), headers))
    })
    and every line in doubtful {
      any at in 0..count {
        rows[at] == line and effect.was_left_open(lab, headed(all_but(rows, at), headers))
      }
    }
}

spec fn Cutter.has_swept(self, count: Int, doubtful: [Size]) -> Bool {
  is_swept(@lab, @effect, @headers, @rows, count, doubtful)
}

// Whether every row of these lines is needed or in doubt, as `is_judged` would have it.
spec fn has_judged_rows(
  lab: Lab,
  effect: Effect,
  headers: [Size],
  lines: [Size],
  doubtful: [Size],
) -> Bool {
  every at in 0..lines.size {
    if not headers.has(lines[at]) {
      if doubtful.has(lines[at]) {
        effect.was_left_open(lab, all_but(lines, at))
      } else {
        effect.was_lost(lab, all_but(lines, at))
      }
    }
  }
}

// What a sweep found of the rows holds of them in their places among the headers.
proof fn swept_rows_are_judged(
  lab: Lab,
  effect: Effect,
  headers: [Size],
  rows: [Size],
  doubtful: [Size],
) {
  require is_ascending(rows), every row in rows { not headers.has(row) }
  require is_swept(lab, effect, headers, rows, rows.size, doubtful)
  claim has_judged_rows(lab, effect, headers, headed(rows, headers), doubtful)

  spec lines = headed(rows, headers)
  prove every at in 0..lines.size {
    every nth in 0..rows.size {
      if rows[nth] == lines[at] { headed(all_but(rows, nth), headers) == all_but(lines, at) }
    }
  } by {
    cut_commutes(rows, headers, at)
  }
}

// Removing a row and then adding the headers is the same as doing those the other way around.
proof fn cut_commutes(rows: [Size], headers: [Size], at: Int) {
  require is_ascending(rows), every row in rows { not headers.has(row) }

  spec lines = headed(rows, headers)

  require 0 <= at < lines.size

  claim every nth in 0..rows.size {
    if rows[nth] == lines[at] { headed(all_but(rows, nth), headers) == all_but(lines, at) }
  }

  if rows.find(lines[at]) is some(nth) {
    same_lines(headed(all_but(rows, nth), headers), all_but(lines, at))
  }
}
