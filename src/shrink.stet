// Makes an example smaller, by cutting out runs of lines for as long as its effect survives.
import ./effect { Effect }
import ./lab { Lab }
import ./sample { Subset }

pub type Minimality =
  | minimal  // Removing any one line loses the effect.
  | out_of_trials
  | undecided(Subset)  // Removing any other line loses it, but these trials gave no answer.

pub data Example { effect: Effect, lines: Subset, minimality: Minimality }

// `start` has to have shown the effect already.
pub fn shrink(edit lab: Lab, effect: Effect, take start: Subset) -> Example {
  var lines = start
  for width in reverse cut_widths(lines.size) {
    if width < lines.size { _ = sweep(edit lab, effect, edit lines, width) }
  }

  // Removing one line can make another unnecessary, so only a sweep that removes nothing shows that
  // they're all needed.
  loop {
    size_before = lines.size
    undecided = sweep(edit lab, effect, edit lines, 1)
      else return Example { effect, lines, minimality: :out_of_trials }
    if lines.size == size_before {
      minimality: Minimality = if undecided.is_empty() { :minimal } else { :undecided(undecided) }
      return Example { effect, lines, minimality }
    }
  }
}

// Returns 2, 3, 4, 6, 8, 12 and so on. The multiples of 3 let it cut whole records from the input
// of a stage such as `paste - - -`, where any other cut would misalign the rest.
fn cut_widths(line_count: Size) -> List<Size> {
  var widths = List<Size>(), width = 2
  while width < line_count {
    widths.extend([width, width + width / 2])
    width *= 2
  }

  widths
}

// Tries cutting each run of `width` lines in turn, and keeps every cut that the effect survives.
// Returns the first line of each run whose trial gave no answer, or none if the budget ran out.
fn sweep(edit lab: Lab, effect: Effect, edit lines: Subset, width: Size) -> Subset? {
  var at = 0, undecided = Subset()
  while at < lines.size {
    count = min(lab.jobs, (lines.size - at).ceil_div(width))
    candidates = List.filled_by(count, nth => without(lines, at + nth * width, width))
    for nth, verdict in effect.judge(edit lab, candidates) {
      match verdict {
        :holds => {
          // The later candidates still have the lines that were just cut, so their verdicts no
          // longer apply. Dropping them also makes the example the same for any number of jobs.
          lines = candidates[nth]
          break
        }
        :lost => {}
        :unknown if lab.trials_left == 0 => return none
        :unknown => undecided.push(lines[at])
      }

      at += width
    }
  }

  undecided
}

fn without(lines: [Size], at: Size, width: Size) -> Subset {
  lines[..at] + lines[min(at + width, lines.size)..]
}
