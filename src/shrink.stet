// Makes an example smaller, by cutting out runs of lines for as long as its effect survives.
import ./effect { Effect }
import ./lab { Lab }
import ./sample { Subset, is_in_order }

pub type Minimality =
  | minimal  // Removing any one line loses the effect.
  | out_of_trials
  | undecided(Subset)  // Removing any other line loses it, but these trials gave no answer.

pub data Example { effect: Effect, lines: Subset, minimality: Minimality }

// Whether the lab's trials bear out all that the walkthrough says of this example.
pub spec fn Example.is_borne_out(self, lab: Lab) -> Bool {
  @effect.was_shown(lab, @lines) and match @minimality {
    :minimal => every at in 0..@lines.size { is_needed(lab, @effect, @lines, at) }
    :out_of_trials => lab.trials_left == 0
    :undecided(doubtful) =>
      not doubtful.is_empty() and is_swept(lab, @effect, @lines, @lines.size, doubtful)
  }
}

// Whether each of the first `count` lines is needed or in doubt, and a line is only in doubt
// because a trial without it gave no answer.
spec fn is_swept(lab: Lab, effect: Effect, lines: [Size], count: Int, doubtful: [Size]) -> Bool {
  count <= lines.size
    and (every at in 0..count { doubtful.has(lines[at]) or is_needed(lab, effect, lines, at) })
    and every line in doubtful {
      any at in 0..count { lines[at] == line and is_in_doubt(lab, effect, lines, at) }
    }
}

spec fn is_in_doubt(lab: Lab, effect: Effect, lines: [Size], at: Int) -> Bool {
  0 <= at < lines.size and effect.was_left_open(lab, lines[..at] + lines[at + 1..])
}

spec fn is_needed(lab: Lab, effect: Effect, lines: [Size], at: Int) -> Bool {
  0 <= at < lines.size and effect.was_lost(lab, lines[..at] + lines[at + 1..])
}

pub fn shrink(edit lab: Lab, effect: Effect, take start: Subset) -> Example {
  proved require effect.has_known_sources(lab) and effect.was_shown(lab, start)
  claim lab.has_paid_since(old lab)
  claim if succeeds {
    lab.follows(old lab) and result.effect == effect and result.is_borne_out(lab)
  }

  claim if succeeds {
    every count: Int {
      if is_in_order(old start, count) { is_in_order(result.lines, count) }
    }
  }

  var lines = start
  for width in reverse cut_widths(lines.size) {
    // The lines always have the effect, so there's an example whenever the budget runs out.
    invariant lab.has_paid_since(old lab)
      and lab.follows(old lab)
      and effect.has_known_sources(lab)
      and effect.was_shown(lab, lines)

    if width < lines.size { _ = sweep(edit lab, effect, edit lines, width) }
  }

  // Removing one line can make another unnecessary, so only a sweep that removes nothing shows that
  // they're all needed.
  loop {
    invariant lab.has_paid_since(old lab)

    size_before = lines.size
    undecided = sweep(edit lab, effect, edit lines, 1)
      else return Example { effect, lines, minimality: :out_of_trials }
    if lines.size == size_before {
      minimality: Minimality = if undecided.is_empty() { :minimal } else { :undecided(undecided) }
      return Example { effect, lines, minimality }
    }
  }
}

// Returns 2, 3, 4, 6, 8, 12 and so on. The multiples of 3 let it cut whole records from the input
// of a stage such as `paste - - -`, where any other cut would misalign the rest.
fn cut_widths(line_count: Size) -> List<Size> {
  var widths = List<Size>(), width = 2
  while width < line_count {
    widths.extend([width, width + width / 2])
    width *= 2
  }

  widths
}

// Tries cutting each run of `width` lines in turn, and keeps every cut that the effect survives.
// Returns the first line of each run whose trial gave no answer, or none if the budget ran out.
fn sweep(edit lab: Lab, effect: Effect, edit lines: Subset, width: Size) -> Subset? {
  require width >= 1
  proved require effect.has_known_sources(lab) and effect.was_shown(lab, lines)
  claim lab.has_paid_since(old lab)
  claim if succeeds { lab.follows(old lab) and effect.was_shown(lab, lines) }
  claim if succeeds {
    every count: Int {
      if is_in_order(old lines, count) { is_in_order(lines, count) }
    }
  }

  claim if succeeds and result is none { lab.trials_left == 0 }
  claim if succeeds and result is some(doubtful) and width == 1 and lines.size == (old lines).size {
    is_swept(lab, effect, lines, lines.size, doubtful)
  }

  var at = 0, undecided = Subset()
  while at < lines.size {
    // A cut is only kept once a trial has shown the effect without those lines.
    invariant lab.has_paid_since(old lab)
      and lab.follows(old lab)
      and effect.has_known_sources(lab)
      and effect.was_shown(lab, lines)
    invariant 0 <= at and lines.size <= (old lines).size

    invariant if width == 1 and lines.size == (old lines).size {
      is_swept(lab, effect, lines, at, undecided)
    }

    spec (batch_start, batch_lines) = (at, lines)
    batch_size = min(lab.jobs, (lines.size - at).ceil_div(width))
    candidates = List.filled_by(batch_size, nth => without(lines, at + nth * width, width))
    for nth, verdict in effect.judge(edit lab, candidates) {
      invariant at == batch_start + nth * width and lines == batch_lines
      invariant if width == 1 and lines.size == (old lines).size {
        is_swept(lab, effect, lines, at, undecided)
      }

      match verdict {
        :holds => {
          // The later candidates still have the lines that were just cut, so their verdicts no
          // longer apply. Dropping them also makes the example the same for any number of jobs.
          lines = candidates[nth]
          break
        }
        :lost => {}
        :unknown if lab.trials_left == 0 => return none
        :unknown => undecided.push(lines[at])
      }

      at += width
    }
  }

  undecided
}

fn without(lines: [Size], at: Size, width: Size) -> Subset {
  require at < lines.size and width >= 1
  claim result.size < lines.size
  claim if width == 1 { result == lines[..at] + lines[at + 1..] }
  claim every count: Int {
    if is_in_order(lines, count) { is_in_order(result, count) }
  }

  lines[..at] + lines[min(at + width, lines.size)..]
}
