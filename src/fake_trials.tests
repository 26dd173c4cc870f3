// A stand-in for real trials, for tests of the searches.
import ./lab { Outcome, Trials }
import ./sample { Subset }

// Answers by `rule`, and records each subset that it's asked about.
pub type FakeTrials { pub rule: fn([Size]) -> Outcome, pub tried: List<Subset> = [] }

pub FakeTrials is Trials {
  fn run(edit self, subsets: [Subset]) -> Trials.run {
    @tried.extend(subsets)
    :ok(subsets.map(subset => (@rule)(subset)))
  }
}

pub fn present_if(is_present: Bool) -> Outcome {
  if is_present { :present } else { :absent }
}

// A pipeline with no pattern at all. `answers` has an outcome for each subset of the first 5 lines.
pub type Answer = present | absent | timed_out

pub fn look_up(lines: [Size], answers: [Answer; 32]) -> Outcome {
  match answers[lines.sum(position => 1 << position)] {
    :present => :present
    :absent => :absent
    :timed_out => :timed_out
  }
}

pub type FewJobs = Int where 1 <= it <= 6
pub type SmallBudget = Int where 0 <= it <= 80
