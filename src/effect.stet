// What an example has to show, and how trials decide whether it does.
import ./lab { Lab, Outcome }
import ./sample { Subset }

pub type Effect =
  // The target line comes out.
  | appears
  // It doesn't, though it does come out of just those lines of the example that are among these
  // sources. A trial has already shown that it comes out of all of the sources together.
  | suppressed(sources: Subset)

pub type Verdict = holds | lost | unknown

fn verdict_of(outcome: Outcome, wanted: Outcome) -> Verdict {
  match outcome {
    :present | :absent => if outcome == wanted { :holds } else { :lost }
    :timed_out | :killed(_) | :over_budget => :unknown
  }
}

// Returns a verdict for each candidate.
pub fn Effect.judge(self, edit lab: Lab, candidates: [Subset]) -> List<Verdict> {
  match self {
    :appears => lab.run(candidates).map(outcome => verdict_of(outcome, :present))
    :suppressed(sources) => {
      var verdicts = lab.run(candidates).map(outcome => verdict_of(outcome, :absent))
      for at, candidate in candidates {
        // Without this half of the effect, the example would shrink to no lines at all.
        remaining = sources_in(candidate, sources)
        if verdicts[at] is not :lost and remaining != sources {
          verdicts[at] = both(verdicts[at], verdict_of(lab.run_one(remaining), :present))
        }
      }

      verdicts
    }
  }
}

fn both(a: Verdict, b: Verdict) -> Verdict {
  if a is :lost or b is :lost {
    :lost
  } else if a is :holds and b is :holds {
    :holds
  } else {
    :unknown
  }
}

pub fn sources_in(lines: [Size], sources: [Size]) -> Subset {
  source_set = Set.of(sources)
  lines.filter(line => source_set.has(line))
}
