// Which stage a run shows to have lost the target line. Stages are counted from 0.
import ./taps { StageRun }
import ./target { Target }

// Where the line was in one tapped run.
pub data Trail { is_in_input: Bool, stages: List<StageRun> }

// `input` is what the first of these stages was given.
pub fn Trail.new(target: Target, input: [u8], take stages: List<StageRun>) -> Trail {
  Trail { is_in_input: target.is_in(input), stages }
}

// Returns the suspect, unless the run leaves it open whether a later stage would bring the line
// back. `known_filters` are the `filters` of the example's run.
pub fn Trail.losing_stage(self, known_filters: [Size] = []) -> Size? {
  claim every at: Size {
    (result == at) == is_lost_at(@is_in_input, @stages, known_filters, at)
  }

  // No later stage brought the line back, or was stopped before it could have.
  claim if result is some(at) {
    every later in @stages[at..] {
      not later.was_cut_off() and later.status.signal() is none and not later.output.has_target()
    }
  }

  at = try @suspect()
  if @is_cut_off_from(at) { return none }
  if @is_held_back_after(at) and not known_filters.has(at) { return none }
  at
}

// Returns the suspect if a later stage was cut off, and so might yet have written the line. Another
// run can settle that, by leaving the stages from the suspect on to finish.
pub fn Trail.unsettled_suspect(self) -> Size? {
  at = try @suspect()
  if @is_cut_off_from(at) { at } else { none }
}

// The stages that are given the line and write nothing at all, so they didn't just change it.
pub fn Trail.filters(self) -> List<Size> {
  var filters = List<Size>(), is_given = @is_in_input
  for at, stage in @stages {
    if is_given and stage.output.line_count() == 0 { filters.push(at) }
    is_given = stage.wrote_target()
  }

  filters
}

// Takes the last stage that's given the line and doesn't write it. Returns none if there isn't one,
// or it was cut off, or any stage was killed.
fn Trail.suspect(self) -> Size? {
  if @stages.any(stage => stage.was_killed()) { return none }
  at = match @stages.find_last_where(stage => stage.wrote_target()) {
    some(writer) => writer + 1
    none => if @is_in_input { 0 } else { return none }
  }

  if at < @stages.size and not @stages[at].was_cut_off() { at } else { none }
}

fn Trail.is_cut_off_from(self, at: Size) -> Bool { @stages[at..].any(stage => stage.was_cut_off()) }

// Whether a stage between this one and the last left some of its input unread. In
// `rev | sort | head | rev`, the last stage would restore a line that head never reads.
fn Trail.is_held_back_after(self, at: Size) -> Bool {
  last = @stages.size - 1
  for reader in at + 1..last {
    if @stages[reader - 1].flow is :outlasted_reader { return true }
  }

  false
}

// Whether this stage was given the line, and it and every later one wrote all of their output
// without it, in a run where nothing was killed. Unless it's one of `filters`, only the last stage
// left any of that output unread.
pub spec fn is_lost_at(is_in_input: Bool, stages: [StageRun], filters: [Size], at: Size) -> Bool {
  at < stages.size
    and (if at == 0 { is_in_input } else { stages[at - 1].wrote_target() })
    and (every later in at..stages.size {
      not stages[later].was_cut_off() and not stages[later].wrote_target()
    })
    and (filters.has(at) or every reader in at + 1..stages.size - 1 {
      stages[reader - 1].flow is not :outlasted_reader
    })
    and every stage in stages { not stage.was_killed() }
}
