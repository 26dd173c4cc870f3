// An example, and what it takes for trials to bear it out.
import ./effect { Effect }
import ./lab { Lab }
import ./sample { Subset, is_ascending }

pub type Minimality =
  | minimal  // Removing any one line loses the effect.
  | out_of_trials
  // Removing any other line loses it. It survives removing any one of the `spare_headers`, which
  // stay all the same, and the trials without the `undecided` lines gave no answer.
  | minimal_except(spare_headers: Subset, undecided: Subset)

pub data Example { effect: Effect, lines: Subset, minimality: Minimality }

// Whether the lab's trials bear out all that the walkthrough says of this example.
pub spec fn Example.is_borne_out(self, lab: Lab, headers: [Size]) -> Bool {
  @effect.was_shown(lab, @lines) and match @minimality {
    :minimal => every at in 0..@lines.size { @effect.was_lost(lab, all_but(@lines, at)) }
    :out_of_trials => lab.trials_left == 0
    :minimal_except(spare, doubtful) => not (spare.is_empty() and doubtful.is_empty())
      and (every line in spare { headers.has(line) })
      and is_judged(lab, @effect, @lines, @lines.size, spare, doubtful)
  }
}

// Whether each of the first `count` lines is needed, spare or in doubt. A line is only spare
// because a trial without it showed the effect, and only in doubt because one gave no answer.
pub spec fn is_judged(
  lab: Lab,
  effect: Effect,
  lines: [Size],
  count: Int,
  spare: [Size],
  doubtful: [Size],
) -> Bool {
  count <= lines.size
    and (every at in 0..count {
      spare.has(lines[at]) or doubtful.has(lines[at]) or effect.was_lost(lab, all_but(lines, at))
    })
    and (every line in spare {
      any at in 0..count {
        lines[at] == line and effect.was_shown(lab, all_but(lines, at))
      }
    })
    and every line in doubtful {
      any at in 0..count {
        lines[at] == line and effect.was_left_open(lab, all_but(lines, at))
      }
    }
}

pub spec fn all_but(lines: [Size], at: Int) -> [Size] {
  claim if is_ascending(lines) and 0 <= at < lines.size {
    is_ascending(result)
      and every line: Size { result.has(line) == (lines.has(line) and line != lines[at]) }
  }

  if 0 <= at < lines.size { lines[..at] + lines[at + 1..] } else { lines }
}
