// The last runs of an example, which confirm its effect and record what the walkthrough shows.
import ./lab { Lab, Outcome }
import ./pipeline { Pipeline }
import ./recording { Recording }
import ./sample { Sample }
import ./shell { Shell }
import ./taps { StageRun }

pub table NotConfirmed | message: Str {
  no_answer            | "it timed out or was killed (try a longer --timeout)"
  different
    | "it gave a different result. The pipeline may be random, or its trials may share a file (try --jobs 1)"
}

pub data Rig { shell: Shell, pipeline: read Pipeline, sample: read Sample, blank: Recording }

// Runs these lines once as a trial with no other beside it, which is how a reader will run them,
// and once with taps. Both runs have to end as `expected`. They're outside the search's budget.
pub fn Rig.demonstrate(self, lines: [Size], expected: Outcome) -> List<StageRun> {
  var lab = Lab(budget: 1, jobs: 1)
  check(lab.run_one(lines), expected)

  stages = taps.run(@shell, @pipeline.stages, @sample.input_of(lines), @blank)
    else fail NotConfirmed.no_answer
  check(if stages[stages.size - 1].output.has_target() { :present } else { :absent }, expected)
  stages
}

fn check(outcome: Outcome, expected: Outcome) {
  if outcome is not :present | :absent { fail NotConfirmed.no_answer }
  if outcome != expected { fail NotConfirmed.different }
}
