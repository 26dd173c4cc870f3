// Makes an example smaller, by cutting out runs of rows for as long as its effect survives.
part records, proofs/shrink

import ./effect { Effect }
import ./example { Example, Minimality, all_but, is_judged }
import ./headers { has_every, headed, rows_of, same_lines, with_headers }
import ./lab { Lab }
import ./sample { Subset, is_ascending, is_in_order }

// `starts` has the position at which the input and each file begins.
pub fn shrink(
  edit lab: Lab,
  effect: Effect,
  take start: Subset,
  headers: [Size],
  starts: [Size],
) -> Example {
  proved require effect.has_known_sources(lab) and effect.was_shown(lab, start)
  proved require is_ascending(start) and has_every(start, headers)
  claim if succeeds { has_every(result.lines, headers) }
  claim lab.has_paid_since(old lab)
  claim if succeeds {
    lab.follows(old lab) and result.effect == effect and result.is_borne_out(lab, headers)
  }

  claim if succeeds {
    every count: Int {
      if is_in_order(old start, count) { is_in_order(result.lines, count) }
    }
  }

  var lines = start
  minimality = match cut_rows(edit lab, effect, edit lines, headers, starts) {
    some(doubtful_rows) => judge_headers(edit lab, effect, lines, headers, doubtful_rows)
    none => :out_of_trials
  }

  Example { effect, lines, minimality }
}

// Removes rows until no one of them can go. Returns those whose trials gave no answer, or none if
// the budget ran out.
pub fn cut_rows(
  edit lab: Lab,
  effect: Effect,
  edit lines: Subset,
  headers: [Size],
  starts: [Size],
) -> Subset? {
  proved require effect.has_known_sources(lab) and effect.was_shown(lab, lines)
  proved require is_ascending(lines) and has_every(lines, headers)
  claim lab.has_paid_since(old lab)
  claim if succeeds {
    lab.follows(old lab) and effect.was_shown(lab, lines) and has_every(lines, headers)
  }

  claim if succeeds { is_ascending(lines) and has_every(old lines, lines) }
  claim if succeeds and result is none { lab.trials_left == 0 }
  claim if succeeds and result is some(doubtful) {
    has_judged_rows(lab, effect, headers, lines, doubtful)
  }

  rows = rows_of(replace(edit lines, []), headers)
  proof same_lines(headed(rows, headers), old lines)

  // The trials come out of the caller's budget, even if one of them fails.
  var cutter = Cutter { lab, effect, headers, rows }
  undecided = cutter.cut_all(starts) catch e {
    lab = cutter.lab
    fail e
  }

  lab = cutter.lab
  if undecided is some(doubtful) {
    proof swept_rows_are_judged(lab, effect, headers, cutter.rows, doubtful)
  }

  lines = with_headers(cutter.rows, headers)
  undecided
}

// A header stays either way, but like any line it's only called needed after a trial without it.
fn judge_headers(
  edit lab: Lab,
  effect: Effect,
  lines: [Size],
  headers: [Size],
  doubtful_rows: [Size],
) -> Minimality {
  proved require effect.has_known_sources(lab) and effect.was_shown(lab, lines)
  proved require has_judged_rows(lab, effect, headers, lines, doubtful_rows)
  claim lab.has_paid_since(old lab)
  claim if succeeds {
    lab.follows(old lab)
      and Example { effect, lines, minimality: result }.is_borne_out(lab, headers)
  }

  var spare = Subset(), undecided = Subset()
  for at, line in lines {
    invariant lab.has_paid_since(old lab) and lab.follows(old lab)
    invariant is_judged(lab, effect, lines, at, spare, undecided) and has_every(headers, spare)

    if headers.has(line) {
      match effect.judge(edit lab, [without(lines, at, 1)])[0] {
        :holds => spare.push(line)
        :lost => {}
        :unknown if lab.trials_left == 0 => return :out_of_trials
        :unknown => undecided.push(line)
      }
    } else if doubtful_rows.has(line) {
      undecided.push(line)
    }
  }

  if spare.is_empty() and undecided.is_empty() { return :minimal }
  :minimal_except(spare, undecided)
}

// An example's rows while they're being cut. Each trial has the headers too.
type Cutter { lab: Lab, effect: read Effect, headers: [Size], rows: Subset }
  // The rows always have the effect, so there's an example whenever the budget runs out.
  claim @effect.has_known_sources(@lab) and @effect.was_shown(@lab, headed(@rows, @headers))
  claim is_ascending(@rows)
  claim every method {
    @lab.has_paid_since(old @lab) and if succeeds { @is_cut_from(old self) }
  }

// Whether this is `earlier` after some more trials, with nothing changed but rows removed. The
// loops below say so, since the prover takes a minute to find that out for itself.
spec fn Cutter.is_cut_from(self, earlier: Cutter) -> Bool {
  @lab.follows(earlier.lab)
    and @effect == earlier.effect
    and @headers == earlier.headers
    and has_every(earlier.rows, @rows)
    and @rows.size <= earlier.rows.size
}

// Returns the rows whose trials gave no answer, or none if the budget ran out.
fn Cutter.cut_all(edit self, starts: [Size]) -> Subset? {
  claim if succeeds and result is none { @lab.trials_left == 0 }
  claim if succeeds and result is some(doubtful) { @has_swept(@rows.size, doubtful) }

  @cut_runs()

  // Removing one row can make another unnecessary, so only a sweep that removes nothing shows that
  // they're all needed.
  loop {
    invariant @lab.has_paid_since(old @lab) and @is_cut_from(old self)

    size_before = @rows.size
    undecided = try @sweep(1)
    if @rows.size < size_before { continue }
    if not @cut_spare_record(starts) { return undecided }
  }
}

// Sweeps with ever shorter runs, down to two rows, and looks for records whenever that stalls.
fn Cutter.cut_runs(edit self) {
  var look_below = @rows.size + 1
  for width in reverse run_widths(@rows.size) {
    invariant @lab.has_paid_since(old @lab) and @is_cut_from(old self)

    size_before = @rows.size
    if width < @rows.size { _ = @sweep(width) }
    if has_stalled(width, size_before, @rows.size) { @look_for_records(edit look_below) }
  }
}

// Tries cutting each run of `width` rows in turn, and keeps every cut that the effect survives.
// Returns the first row of each run whose trial gave no answer, or none if the budget ran out.
fn Cutter.sweep(edit self, width: Size) -> Subset? {
  require width >= 1
  claim if succeeds and result is none { @lab.trials_left == 0 }
  claim if succeeds and result is some(doubtful) and width == 1 and @rows.size == (old @rows).size {
    @has_swept(@rows.size, doubtful)
  }

  var at = 0, undecided = Subset()
  while at < @rows.size {
    invariant @lab.has_paid_since(old @lab) and @is_cut_from(old self) and 0 <= at
    invariant if width == 1 and @rows.size == (old @rows).size { @has_swept(at, undecided) }

    spec (batch_start, batch_rows) = (at, @rows)
    batch_size = min(@lab.jobs, (@rows.size - at).ceil_div(width))
    candidates = List.filled_by(
      batch_size,
      nth => with_headers(without(@rows, at + nth * width, width), @headers),
    )
    for nth, verdict in @effect.judge(edit @lab, candidates) {
      invariant at == batch_start + nth * width and @rows == batch_rows
      invariant if width == 1 and @rows.size == (old @rows).size { @has_swept(at, undecided) }

      match verdict {
        :holds => {
          // The later candidates still have the rows that were just cut, so their verdicts no
          // longer apply. Dropping them also makes the example the same for any number of jobs.
          @rows = without(@rows, at, width)
          break
        }
        :lost => {}
        :unknown if @lab.trials_left == 0 => return none
        :unknown => undecided.push(@rows[at])
      }

      at += width
    }
  }

  undecided
}

fn without(lines: [Size], at: Size, width: Size) -> Subset {
  require at < lines.size and width >= 1
  claim result.size < lines.size
  claim if width == 1 { result == lines[..at] + lines[at + 1..] }
  claim has_every(lines, result) and if is_ascending(lines) { is_ascending(result) }

  lines[..at] + lines[min(at + width, lines.size)..]
}
