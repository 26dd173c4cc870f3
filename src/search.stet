// From the user's question to a small example.
import ./guesses { Guesses }
import ./lab { Lab }
import ./sample { Sample, Subset, all_lines }
import ./shrink { Example, shrink }
import ./target { Target }

pub type Finding =
  | example(Example)
  // No lines were found that produce the missing line. This one should have, and was run alone.
  | dropped(Size)

pub type NoExample = not_in_output | in_output | no_source | timed_out | killed(Int)

// Finds a few lines that still produce the target line.
pub fn explain_line(edit lab: Lab, line_count: Size) -> Finding {
  if not is_in_whole_output(edit lab, line_count) { fail NoExample.not_in_output }
  :example(shrink(edit lab, :appears, all_lines(line_count)))
}

// Finds a few lines that produce the target line, and a few more that suppress it. `from` is the
// line that the user expects to produce it.
pub fn explain_absence(edit lab: Lab, sample: Sample, target: Target, from: Size?) -> Finding {
  if is_in_whole_output(edit lab, sample.line_count()) { fail NoExample.in_output }

  // Guessing leaves half of the budget for shrinking.
  guesses = Guesses(sample, target, limit: if from is none { lab.trials_left / 2 } else { 0 })
  suspect = from else guesses.likely_source
  var dropped: Size? = none
  if suspect is some(line) {
    outcome = lab.run_one([line])
    if outcome is :present { return suppression(edit lab, sample.line_count(), [line]) }
    if outcome is :absent { dropped = line }
  }

  if first_good_guess(edit lab, guesses) is some(sources) {
    return suppression(edit lab, sample.line_count(), sources)
  }

  :dropped(dropped else fail NoExample.no_source)
}

fn first_good_guess(edit lab: Lab, guesses: Guesses) -> Subset? {
  for batch in all_lines(guesses.count()).chunks(lab.jobs) {
    subsets = batch.map(nth => guesses.subset(nth))
    if lab.run(subsets).find(:present) is some(at) { return subsets[at] }
  }

  none
}

// Trials have shown that `producers` give the target line, and that the whole sample doesn't.
fn suppression(edit lab: Lab, line_count: Size, take producers: Subset) -> Finding {
  sources = shrink(edit lab, :appears, producers).lines
  :example(shrink(edit lab, :suppressed(sources), all_lines(line_count)))
}

fn is_in_whole_output(edit lab: Lab, line_count: Size) -> Bool {
  require lab.trials_left > 0

  match lab.run_one(all_lines(line_count)) {
    :present => true
    :absent => false
    :timed_out => fail NoExample.timed_out
    :killed(signal) => fail NoExample.killed(signal)
    :over_budget => panic("the budget has room for the first trial")
  }
}
