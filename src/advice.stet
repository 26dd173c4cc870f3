// What to tell the user when there's no example. Trials discard their errors, so a mistyped command
// would otherwise look like a pipeline that prints nothing.
import ./search { NoExample }
import ./spelling
import ./taps { StageRun }

pub fn reason(cause: NoExample) -> Text {
  match cause {
    :not_in_output =>
      "that line isn't in the pipeline's output (if it's padded, as by uniq -c, try --trim)"
    :in_output => "that line isn't missing from the pipeline's output"
    :no_source =>
      "couldn't find input lines that produce that line (try --trim, more --trials, or --from)"
    :timed_out => "the pipeline timed out on the whole input (try a longer --timeout)"
    :killed(signal) => "the pipeline was killed by signal {signal} on the whole input"
  }
}

// The first line of each stage's errors.
pub fn stage_errors(stages: [StageRun]) -> List<Text> {
  var messages = List<Text>()
  for at, stage in stages {
    if spelling.lines_of(stage.errors.kept).first() is some(line) {
      messages.push("stage {at + 1} says: {spelling.escaped(line)}")
    }
  }

  messages
}
