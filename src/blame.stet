// Which stage a run shows to have lost the target line. Stages are counted from 0.
import ./taps { StageRun }

// Returns the suspect, unless the run leaves it open whether a later stage would bring the line
// back. `droppers` are the stages that are known not just to change the line.
pub fn losing_stage(is_in_input: Bool, stages: [StageRun], droppers: [Size] = []) -> Size? {
  claim every at: Size {
    (result == at) == is_lost_at(is_in_input, stages, droppers, at)
  }

  // No later stage brought the line back, or was stopped before it could have.
  claim if result is some(at) {
    every later in stages[at..] {
      not later.was_cut_off() and later.status.signal() is none and not later.output.has_target()
    }
  }

  at = try suspect_stage(is_in_input, stages)
  if stages[at..].any(stage => stage.was_cut_off()) { return none }

  // In `rev | sort | head | rev`, the last stage would restore a line that head never reads.
  is_held_back = at + 2 < stages.size
    and stages[at..stages.size - 2].any(stage => stage.flow is :outlasted_reader)
  if is_held_back and not droppers.has(at) { none } else { at }
}

// Takes the last stage that's given the line and doesn't write it. Returns none if there isn't one,
// or it was cut off, or any stage was killed.
pub fn suspect_stage(is_in_input: Bool, stages: [StageRun]) -> Size? {
  if stages.any(stage => stage.was_killed()) { return none }
  at = match stages.find_last_where(stage => stage.wrote_target()) {
    some(writer) => writer + 1
    none => if is_in_input { 0 } else { return none }
  }

  if at < stages.size and not stages[at].was_cut_off() { at } else { none }
}

// The stages that are given the line and write nothing at all.
pub fn dropping_stages(is_in_input: Bool, stages: [StageRun]) -> List<Size> {
  var droppers = List<Size>(), is_given = is_in_input
  for at, stage in stages {
    if is_given and stage.output.line_count() == 0 { droppers.push(at) }
    is_given = stage.wrote_target()
  }

  droppers
}

// Whether this stage was given the line, and it and every later one wrote all of their output
// without it, in a run where nothing was killed. Unless it's one of `droppers`, only the last stage
// left any of that output unread.
pub spec fn is_lost_at(is_in_input: Bool, stages: [StageRun], droppers: [Size], at: Size) -> Bool {
  at < stages.size
    and (if at == 0 { is_in_input } else { stages[at - 1].wrote_target() })
    and (every later in at..stages.size {
      not stages[later].was_cut_off() and not stages[later].wrote_target()
    })
    and (droppers.has(at)
      or every later in at..stages.size - 2 { stages[later].flow is not :outlasted_reader })
    and every stage in stages { not stage.was_killed() }
}
