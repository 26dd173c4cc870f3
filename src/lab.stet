// Trials, their budget, and what counts as evidence. A trial is one run of the pipeline on a subset
// of the sample.
import ./sample { Subset }

// Only `present` and `absent` are evidence. They say whether the target line came out of a run that
// ended by itself.
pub type Outcome = present | absent | timed_out | killed(Int) | over_budget

// The system wouldn't run the pipeline at all.
pub data CannotRun { reason: Text }

pub port Trials {
  // Runs a trial for each subset, all at once.
  run(subsets: [Subset]) within forever -> ok(List<Outcome>) | failed(CannotRun)
    guarded claim if result is :ok(outcomes) { outcomes.size == subsets.size }
    guarded claim if result is :ok(outcomes) { not outcomes.has(:over_budget) }
}

// How many trials a function has asked for so far, whatever came of them and whichever Lab asked.
pub spec fn trials_run() -> Int { Trials.run.calls.sum(call => call.args.subsets.size) }

pub type Jobs = Int where 1 <= it
pub type Budget = Int where 0 <= it

// `jobs` is how many subsets a search should offer at a time. `history` is every trial so far.
pub type Lab {
  pub readonly trials_left: Budget,
  pub readonly jobs: Jobs,
  pub readonly history: ProofOnly<List<Trial>> = proof_only([]),
}

pub data Trial { lines: Subset, outcome: Outcome }

// Whether a trial of just these lines has had this outcome.
pub spec fn Lab.saw(self, lines: [Size], outcome: Outcome) -> Bool {
  any trial in @history { trial.lines == lines and trial.outcome == outcome }
}

// Whether a trial of just these lines was run, and timed out or was killed.
pub spec fn Lab.got_no_answer(self, lines: [Size]) -> Bool {
  any trial in @history {
    trial.lines == lines and trial.outcome is :timed_out | :killed(_)
  }
}

// Whether this is `earlier` after some more trials, each of which was paid for.
pub spec fn Lab.follows(self, earlier: Lab) -> Bool {
  @history.size + @trials_left == earlier.history.size + earlier.trials_left and @remembers(earlier)
}

// Whether its history begins with that of `earlier`.
pub spec fn Lab.remembers(self, earlier: Lab) -> Bool {
  @history.size >= earlier.history.size
    and every at in 0..earlier.history.size { @history[at] == earlier.history[at] }
}

// Whether every trial that a function has asked for came out of the budget that `earlier` had.
pub spec fn Lab.has_paid_since(self, earlier: Lab) -> Bool {
  trials_run() + @trials_left == earlier.trials_left
}

pub fn Lab.new(budget: Budget, jobs: Jobs) -> Lab {
  claim result.history.size == 0 and result.trials_left == budget

  Lab { trials_left: budget, jobs }
}

// Returns an outcome for each subset. Fails with NoAnswer if the task is canceled.
pub fn Lab.run(edit self, subsets: [Subset]) -> List<Outcome> {
  // No trial is run that the budget has no room for.
  claim @has_paid_since(old self)
  claim Trials.run.calls.size <= 1
  claim before Trials.run(batch) { batch.size <= old @trials_left }

  // The history gains the trials that were run, and nothing else.
  claim @remembers(old self)
  claim if succeeds {
    @follows(old self)
      and last Trials.run(batch) returned :ok(outcomes)
      and @history.size == (old @history).size + batch.size
      and every at in 0..batch.size {
        @history[(old @history).size + at].lines == batch[at]
          and @history[(old @history).size + at].outcome == outcomes[at]
      }
  }

  claim if succeeds {
    every at in 0..result.size { (result[at] is :over_budget) == (at >= old @trials_left) }
  }

  claim if succeeds {
    result.size == subsets.size and every at in 0..subsets.size {
      if result[at] is :over_budget { @trials_left == 0 } else { @saw(subsets[at], result[at]) }
    }
  }

  affordable = subsets.first_items(@trials_left)
  @trials_left -= affordable.size
  match Trials.run(affordable) {
    :ok(outcomes) => {
      @history = proof_only(
        @history + range_list(0, outcomes.size)
          .map(at => Trial { lines: affordable[at], outcome: outcomes[at] })
      )
      outcomes + List.filled(subsets.size - affordable.size, Outcome.over_budget)
    }
    :failed(cause) => fail cause
    :timed_out | :canceled | :malformed => fail NoAnswer {}
  }
}

pub fn Lab.run_one(edit self, subset: [Size]) -> Outcome {
  claim @has_paid_since(old self) and @remembers(old self)
  claim if succeeds {
    @follows(old self)
      and if result is :over_budget { old @trials_left == 0 } else { @saw(subset, result) }
  }

  @run([subset])[0]
}
