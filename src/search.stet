// From the user's question to a small example.
import ./lab { Lab }
import ./sample { all_lines }
import ./shrink { Example, shrink }

pub type NoExample = not_in_output | timed_out | killed(Int)

// Finds a few lines that still produce the target line.
pub fn explain_line(edit lab: Lab, line_count: Size) -> Example {
  if not is_in_whole_output(edit lab, line_count) { fail NoExample.not_in_output }
  shrink(edit lab, :appears, all_lines(line_count))
}

fn is_in_whole_output(edit lab: Lab, line_count: Size) -> Bool {
  require lab.trials_left > 0

  match lab.run([all_lines(line_count)])[0] {
    :present => true
    :absent => false
    :timed_out => fail NoExample.timed_out
    :killed(signal) => fail NoExample.killed(signal)
    :over_budget => panic("the budget has room for the first trial")
  }
}
