// Makes an example smaller, by cutting out runs of rows for as long as its effect survives.
part proofs/shrink

import ./effect { Effect }
import ./example { Example, Minimality, all_but, is_judged }
import ./headers { has_every, headed, rows_of, same_lines, with_headers }
import ./lab { Lab }
import ./records { Cut, cuts_at_ends, cuts_near_middle, has_stalled, record_widths }
import ./sample { Subset, is_ascending, is_in_order }

// `starts` has the position at which the input and each file begins.
pub fn shrink(
  edit lab: Lab,
  effect: Effect,
  take start: Subset,
  headers: [Size],
  starts: [Size],
) -> Example {
  proved require effect.has_known_sources(lab) and effect.was_shown(lab, start)
  proved require is_ascending(start) and has_every(start, headers)
  claim if succeeds { has_every(result.lines, headers) }
  claim lab.has_paid_since(old lab)
  claim if succeeds {
    lab.follows(old lab) and result.effect == effect and result.is_borne_out(lab, headers)
  }

  claim if succeeds {
    every count: Int {
      if is_in_order(old start, count) { is_in_order(result.lines, count) }
    }
  }

  var lines = start
  minimality = match cut_rows(edit lab, effect, edit lines, headers, starts) {
    some(doubtful_rows) => judge_headers(edit lab, effect, lines, headers, doubtful_rows)
    none => :out_of_trials
  }

  Example { effect, lines, minimality }
}

// Removes rows until no one of them can go. Returns those whose trials gave no answer, or none if
// the budget ran out.
pub fn cut_rows(
  edit lab: Lab,
  effect: Effect,
  edit lines: Subset,
  headers: [Size],
  starts: [Size],
) -> Subset? {
  proved require effect.has_known_sources(lab) and effect.was_shown(lab, lines)
  proved require is_ascending(lines) and has_every(lines, headers)
  claim lab.has_paid_since(old lab)
  claim if succeeds {
    lab.follows(old lab) and effect.was_shown(lab, lines) and has_every(lines, headers)
  }

  claim if succeeds { is_ascending(lines) and has_every(old lines, lines) }
  claim if succeeds and result is none { lab.trials_left == 0 }
  claim if succeeds and result is some(doubtful) {
    has_judged_rows(lab, effect, headers, lines, doubtful)
  }

  var rows = rows_of(replace(edit lines, []), headers)
  spec first_rows = rows
  proof same_lines(headed(rows, headers), old lines)
  cut_runs(edit lab, effect, headers, edit rows)

  // Removing one row can make another unnecessary, so only a sweep that removes nothing shows that
  // they're all needed.
  loop {
    invariant lab.has_paid_since(old lab)
      and lab.follows(old lab)
      and effect.has_known_sources(lab)
      and effect.was_shown(lab, headed(rows, headers))

    // Rows are only ever removed, so none of them is a header.
    invariant is_ascending(rows) and has_every(first_rows, rows)

    size_before = rows.size
    undecided = sweep(edit lab, effect, headers, edit rows, 1)
    spec swept = lab
    if undecided is not none and rows.size == size_before {
      _ = cut_records(edit lab, effect, headers, edit rows, cuts_at_ends(rows, starts))
    }

    if undecided is none or rows.size == size_before {
      if undecided is some(doubtful) {
        proof stays_swept(swept, lab, effect, headers, rows, doubtful)
        proof swept_rows_are_judged(lab, effect, headers, rows, doubtful)
      }

      lines = with_headers(rows, headers)
      return undecided
    }
  }
}

// Sweeps with ever shorter runs, down to two rows, and looks for records whenever that stalls.
fn cut_runs(edit lab: Lab, effect: Effect, headers: [Size], edit rows: Subset) {
  proved require is_ascending(rows)
  proved require effect.has_known_sources(lab) and effect.was_shown(lab, headed(rows, headers))
  claim lab.has_paid_since(old lab)
  claim if succeeds {
    lab.follows(old lab) and effect.was_shown(lab, headed(rows, headers))
  }

  claim if succeeds { is_ascending(rows) and has_every(old rows, rows) }

  var probe_below = rows.size + 1
  for width in reverse cut_widths(rows.size) {
    // The rows always have the effect, so there's an example whenever the budget runs out.
    invariant lab.has_paid_since(old lab)
      and lab.follows(old lab)
      and effect.has_known_sources(lab)
      and effect.was_shown(lab, headed(rows, headers))

    size_before = rows.size
    if width < rows.size { _ = sweep(edit lab, effect, headers, edit rows, width) }
    if has_stalled(width, size_before, rows.size) and rows.size < probe_below {
      (first, second) = cuts_near_middle(rows.size)
      stalled_size = rows.size
      could_cut = cut_records(edit lab, effect, headers, edit rows, first)
      if rows.size == stalled_size {
        _ = cut_records(edit lab, effect, headers, edit rows, second)
      }

      // Where nothing can be cut, this takes many trials, so it isn't soon tried again.
      probe_below = if could_cut { stalled_size } else { stalled_size / 2 }
    }
  }
}

// Takes the first of `cuts` that the effect survives to be a record, unless it's a single row, and
// then removes as many records of that size as it can. Returns whether there was such a cut.
fn cut_records(
  edit lab: Lab,
  effect: Effect,
  headers: [Size],
  edit rows: Subset,
  cuts: [Cut],
) -> Bool {
  proved require is_ascending(rows)
  proved require effect.has_known_sources(lab) and effect.was_shown(lab, headed(rows, headers))
  claim lab.has_paid_since(old lab)
  claim if succeeds {
    lab.follows(old lab) and effect.was_shown(lab, headed(rows, headers))
  }

  claim if succeeds { is_ascending(rows) and has_every(old rows, rows) }
  claim if succeeds { rows == old rows or rows.size < (old rows).size }

  kept = first_good_cut(edit lab, effect, headers, rows, cuts) else return false
  record_rows = rows.size - kept.size
  if record_rows == 1 { return true }

  rows = kept
  for width in reverse record_widths(record_rows, rows.size) {
    invariant lab.has_paid_since(old lab)
      and lab.follows(old lab)
      and effect.has_known_sources(lab)
      and effect.was_shown(lab, headed(rows, headers))

    if width < rows.size { _ = sweep(edit lab, effect, headers, edit rows, width) }
  }

  true
}

// Returns the rows that it leaves.
fn first_good_cut(
  edit lab: Lab,
  effect: Effect,
  headers: [Size],
  rows: [Size],
  cuts: [Cut],
) -> Subset? {
  proved require is_ascending(rows) and effect.has_known_sources(lab)
  claim lab.has_paid_since(old lab)
  claim if succeeds { lab.follows(old lab) }
  claim if succeeds and result is some(kept) {
    effect.was_shown(lab, headed(kept, headers))
      and is_ascending(kept)
      and has_every(rows, kept)
      and kept.size < rows.size
  }

  for batch in cuts.chunks(lab.jobs) {
    invariant lab.has_paid_since(old lab) and lab.follows(old lab)

    candidates = batch.map(cut => with_headers(without(rows, cut.at, cut.width), headers))
    if effect.judge(edit lab, candidates).find(:holds) is some(nth) {
      return without(rows, batch[nth].at, batch[nth].width)
    }
  }

  none
}

// A header stays either way, but like any line it's only called needed after a trial without it.
fn judge_headers(
  edit lab: Lab,
  effect: Effect,
  lines: [Size],
  headers: [Size],
  doubtful_rows: [Size],
) -> Minimality {
  proved require effect.has_known_sources(lab) and effect.was_shown(lab, lines)
  proved require has_judged_rows(lab, effect, headers, lines, doubtful_rows)
  claim lab.has_paid_since(old lab)
  claim if succeeds {
    lab.follows(old lab)
      and Example { effect, lines, minimality: result }.is_borne_out(lab, headers)
  }

  var spare = Subset(), undecided = Subset()
  for at, line in lines {
    invariant lab.has_paid_since(old lab) and lab.follows(old lab)
    invariant is_judged(lab, effect, lines, at, spare, undecided) and has_every(headers, spare)

    if headers.has(line) {
      match effect.judge(edit lab, [without(lines, at, 1)])[0] {
        :holds => spare.push(line)
        :lost => {}
        :unknown if lab.trials_left == 0 => return :out_of_trials
        :unknown => undecided.push(line)
      }
    } else if doubtful_rows.has(line) {
      undecided.push(line)
    }
  }

  if spare.is_empty() and undecided.is_empty() { return :minimal }
  :minimal_except(spare, undecided)
}

// Returns 2, 3, 4, 6, 8, 12 and so on. The multiples of 3 let it cut whole records from the input
// of a stage such as `paste - - -`, where any other cut would misalign the rest.
fn cut_widths(line_count: Size) -> List<Size> {
  var widths = List<Size>(), width = 2
  while width < line_count {
    widths.extend([width, width + width / 2])
    width *= 2
  }

  widths
}

// Tries cutting each run of `width` rows in turn, and keeps every cut that the effect survives.
// Returns the first row of each run whose trial gave no answer, or none if the budget ran out.
fn sweep(
  edit lab: Lab,
  effect: Effect,
  headers: [Size],
  edit rows: Subset,
  width: Size,
) -> Subset? {
  require width >= 1
  proved require is_ascending(rows)
  proved require effect.has_known_sources(lab) and effect.was_shown(lab, headed(rows, headers))
  claim lab.has_paid_since(old lab)
  claim if succeeds {
    lab.follows(old lab) and effect.was_shown(lab, headed(rows, headers))
  }

  claim if succeeds {
    is_ascending(rows) and has_every(old rows, rows) and rows.size <= (old rows).size
  }

  claim if succeeds and result is none { lab.trials_left == 0 }
  claim if succeeds and result is some(doubtful) and width == 1 and rows.size == (old rows).size {
    is_swept(lab, effect, headers, rows, rows.size, doubtful)
  }

  var at = 0, undecided = Subset()
  while at < rows.size {
    // A cut is only kept once a trial has shown the effect without those rows.
    invariant lab.has_paid_since(old lab)
      and lab.follows(old lab)
      and effect.has_known_sources(lab)
      and effect.was_shown(lab, headed(rows, headers))
    invariant 0 <= at and rows.size <= (old rows).size
    invariant is_ascending(rows) and has_every(old rows, rows)

    invariant if width == 1 and rows.size == (old rows).size {
      is_swept(lab, effect, headers, rows, at, undecided)
    }

    spec (batch_start, batch_rows) = (at, rows)
    batch_size = min(lab.jobs, (rows.size - at).ceil_div(width))
    candidates = List.filled_by(
      batch_size,
      nth => with_headers(without(rows, at + nth * width, width), headers),
    )
    for nth, verdict in effect.judge(edit lab, candidates) {
      invariant at == batch_start + nth * width and rows == batch_rows
      invariant if width == 1 and rows.size == (old rows).size {
        is_swept(lab, effect, headers, rows, at, undecided)
      }

      match verdict {
        :holds => {
          // The later candidates still have the rows that were just cut, so their verdicts no
          // longer apply. Dropping them also makes the example the same for any number of jobs.
          rows = without(rows, at, width)
          break
        }
        :lost => {}
        :unknown if lab.trials_left == 0 => return none
        :unknown => undecided.push(rows[at])
      }

      at += width
    }
  }

  undecided
}

fn without(lines: [Size], at: Size, width: Size) -> Subset {
  require at < lines.size and width >= 1
  claim result.size < lines.size
  claim if width == 1 { result == lines[..at] + lines[at + 1..] }
  claim has_every(lines, result) and if is_ascending(lines) { is_ascending(result) }

  lines[..at] + lines[min(at + width, lines.size)..]
}
