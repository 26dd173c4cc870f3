// Which stage a run shows to have lost the target line.
import ./taps { StageRun }

// Takes the last stage that's given the line and doesn't write it, counting from 0. Returns none if
// there isn't one, or if the run leaves it open whether the line would have come out.
pub fn losing_stage(is_in_input: Bool, stages: [StageRun]) -> Size? {
  claim if result is some(at) { is_lost_at(is_in_input, stages, at) }
  claim every at in 0..stages.size {
    if is_lost_at(is_in_input, stages, at) { result == at }
  }

  // No later stage brought the line back, or was stopped before it could have.
  claim if result is some(at) {
    every later in stages[at..] {
      not later.was_cut_off and later.status.signal() is none and not later.output.has_target()
    }
  }

  if stages.any(stage => stage.was_killed()) { return none }
  at = match stages.find_last_where(stage => stage.wrote_target()) {
    some(writer) => writer + 1
    none => if is_in_input { 0 } else { return none }
  }

  if at < stages.size and not stages[at].was_cut_off { at } else { none }
}

// Whether this stage was given the line and got to write all of its output, and the line is in no
// pipe from there on, in a run where nothing was killed.
pub spec fn is_lost_at(is_in_input: Bool, stages: [StageRun], at: Size) -> Bool {
  at < stages.size
    and (if at == 0 { is_in_input } else { stages[at - 1].wrote_target() })
    and not stages[at].was_cut_off
    and (every later in at..stages.size { not stages[later].wrote_target() })
    and every stage in stages { not stage.was_killed() }
}
