// Trials, their budget, and what counts as evidence. A trial is one run of the pipeline on a subset
// of the sample.
import ./sample { Subset }

// Only `present` and `absent` are evidence. They say whether the target line came out of a run that
// ended by itself.
pub type Outcome = present | absent | timed_out | killed(Int) | over_budget

// The system wouldn't run the pipeline at all.
pub data CannotRun { reason: Text }

pub port Trials {
  // Runs a trial for each subset, all at once.
  run(subsets: [Subset]) within forever -> ok(List<Outcome>) | failed(CannotRun)
    guarded claim if result is :ok(outcomes) { outcomes.size == subsets.size }
}

pub type Jobs = Int where 1 <= it
pub type Budget = Int where 0 <= it

// `jobs` is how many subsets a search should offer at a time.
pub type Lab { pub readonly trials_left: Budget, pub readonly jobs: Jobs }

pub fn Lab.new(budget: Budget, jobs: Jobs) -> Lab { Lab { trials_left: budget, jobs } }

// Returns an outcome for each subset. Fails with NoAnswer if the task is canceled.
pub fn Lab.run(edit self, subsets: [Subset]) -> List<Outcome> {
  affordable = subsets.first_items(@trials_left)
  @trials_left -= affordable.size
  match Trials.run(affordable) {
    :ok(outcomes) => outcomes + List.filled(subsets.size - affordable.size, Outcome.over_budget)
    :failed(cause) => fail cause
    :timed_out | :canceled | :malformed => fail NoAnswer {}
  }
}

pub fn Lab.run_one(edit self, subset: [Size]) -> Outcome { @run([subset])[0] }
