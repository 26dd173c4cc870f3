// What an example has to show, and how trials decide whether it does.
import ./lab { Lab, Outcome }
import ./sample { Subset, is_in_order }

pub type Effect =
  // The target line comes out.
  | appears
  // It doesn't, though it does come out of just those lines of the example that are among these
  // sources. A trial has already shown that it comes out of all of the sources together.
  | suppressed(sources: Subset)

// Whether trials that ended by themselves have shown the effect in these lines.
pub spec fn Effect.was_shown(self, lab: Lab, lines: [Size]) -> Bool {
  match self {
    :appears => lab.saw(lines, :present)
    :suppressed(sources) => lab.saw(lines, :absent) and lab.saw(among(lines, sources), :present)
  }
}

// Whether such a trial has shown that these lines don't have it. After a timeout, neither is true.
pub spec fn Effect.was_lost(self, lab: Lab, lines: [Size]) -> Bool {
  match self {
    :appears => lab.saw(lines, :absent)
    :suppressed(sources) => lab.saw(lines, :present) or lab.saw(among(lines, sources), :absent)
  }
}

// Whether these lines were tried, and a trial that gave no answer is all that left the effect open.
pub spec fn Effect.was_left_open(self, lab: Lab, lines: [Size]) -> Bool {
  match self {
    :appears => lab.got_no_answer(lines)
    :suppressed(sources) => {
      alone = among(lines, sources)
      (lab.got_no_answer(lines) and (lab.got_no_answer(alone) or lab.saw(alone, :present)))
        or (lab.saw(lines, :absent) and lab.got_no_answer(alone))
    }
  }
}

pub spec fn Effect.has_known_sources(self, lab: Lab) -> Bool {
  if self is :suppressed(sources) { lab.saw(sources, :present) }
}

pub spec fn among(lines: [Size], sources: [Size]) -> [Size] {
  lines.filter(line => sources.has(line))
}

pub type Verdict = holds | lost | unknown

fn verdict_of(outcome: Outcome, wanted: Outcome) -> Verdict {
  match outcome {
    :present | :absent => if outcome == wanted { :holds } else { :lost }
    :timed_out | :killed(_) | :over_budget => :unknown
  }
}

pub spec fn Effect.supports(self, lab: Lab, lines: [Size], verdict: Verdict) -> Bool {
  match verdict {
    :holds => @was_shown(lab, lines)
    :lost => @was_lost(lab, lines)
    :unknown => lab.trials_left == 0 or @was_left_open(lab, lines)
  }
}

// Returns a verdict for each candidate.
pub fn Effect.judge(self, edit lab: Lab, candidates: [Subset]) -> List<Verdict> {
  proved require @has_known_sources(lab)
  claim lab.has_paid_since(old lab) and lab.remembers(old lab)
  claim if succeeds { lab.follows(old lab) and result.size == candidates.size }
  claim if succeeds {
    every at in 0..candidates.size { @supports(lab, candidates[at], result[at]) }
  }

  match self {
    :appears => lab.run(candidates).map(outcome => verdict_of(outcome, :present))
    :suppressed(sources) => {
      var verdicts = lab.run(candidates).map(outcome => verdict_of(outcome, :absent))
      for at, candidate in candidates {
        invariant lab.has_paid_since(old lab)
        invariant lab.follows(old lab) and verdicts.size == candidates.size
        invariant every done in 0..at { @supports(lab, candidates[done], verdicts[done]) }
        invariant every left in at..candidates.size {
          (if verdicts[left] is :holds { lab.saw(candidates[left], :absent) })
            and (if verdicts[left] is :lost { lab.saw(candidates[left], :present) })
            and (if verdicts[left] is :unknown {
              lab.trials_left == 0 or lab.got_no_answer(candidates[left])
            })
        }

        // Without this half of the effect, the example would shrink to no lines at all.
        remaining = sources_in(candidate, sources)
        if verdicts[at] is not :lost and remaining != sources {
          verdicts[at] = both(verdicts[at], verdict_of(lab.run_one(remaining), :present))
        }
      }

      verdicts
    }
  }
}

fn both(a: Verdict, b: Verdict) -> Verdict {
  if a is :lost or b is :lost {
    :lost
  } else if a is :holds and b is :holds {
    :holds
  } else {
    :unknown
  }
}

pub fn sources_in(lines: [Size], sources: [Size]) -> Subset {
  claim result == among(lines, sources)

  source_set = Set.of(sources)
  lines.filter(line => source_set.has(line))
}

// The sources that are among the sample's first lines are the first `found` of them.
pub proof fn among_first_lines(lines: [Size], sources: [Size], line_count: Int, found: Int) {
  require is_in_order(sources, line_count), every at in 0..lines.size { lines[at] == at }
  require 0 <= found <= sources.size
  require every at in 0..sources.size { (sources[at] < lines.size) == (at < found) }
  claim among(lines, sources) == sources[..found]

  if lines.size > 0 {
    last = lines.size - 1
    is_source = found > 0 and sources[found - 1] == last
    among_first_lines(lines[..last], sources, line_count, if is_source { found - 1 } else { found })
  }
}
