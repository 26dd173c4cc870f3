// What an example has to show, and how trials decide whether it does.
import ./lab { Lab, Outcome }
import ./sample { Subset }

pub type Effect =
  | appears  // The target line comes out.

pub type Verdict = holds | lost | unknown

fn verdict_of(outcome: Outcome, wanted: Outcome) -> Verdict {
  match outcome {
    :present | :absent => if outcome == wanted { :holds } else { :lost }
    :timed_out | :killed(_) | :over_budget => :unknown
  }
}

// Returns a verdict for each candidate.
pub fn Effect.judge(self, edit lab: Lab, candidates: [Subset]) -> List<Verdict> {
  match self {
    :appears => lab.run(candidates).map(outcome => verdict_of(outcome, :present))
  }
}
