// Real trials. Each gives the whole pipeline to a shell, just as the user wrote it.
import exec
import tasks
import ./lab { CannotRun, Outcome, Trials }
import ./sample { Sample, Subset }
import ./shell { Shell, grace }
import ./target { Target, Watcher }

pub data Runner { shell: Shell, pipeline: Str, sample: read Sample, target: read Target }

pub Runner is Trials {
  fn run(self, subsets: [Subset]) -> Trials.run {
    :ok(tasks.map(subsets, subset => @run_trial(subset)) catch e { return :failed(e) })
  }
}

fn Runner.run_trial(self, subset: [Size]) -> Outcome {
  var watcher = Watcher(@target)
  run = exec.run_streaming(
    @shell.command(@pipeline),
    exec.Start { error: :discard, group: @shell.group() },
    timeout: @shell.timeout,
    input: @sample.input_of(subset),
    stop: exec.StopOptions { grace },
    on_output: bytes => watcher.add(bytes),
  ) catch e {
    e.result
  }

  outcome_of(run, watcher.has_seen_line())
}

// Any exit code will do, since grep exits with 1 whenever it selects nothing.
fn outcome_of(run: exec.RunResult, has_seen_line: Bool) -> Outcome {
  // Only a run that ended by itself, with all of its output read, is evidence.
  claim (succeeds and result is :present | :absent) == (run.status is :exited(_) and run.complete)
  claim if succeeds and result is :present | :absent { (result is :present) == has_seen_line }

  match run.status {
    :exited(_) if run.complete => if has_seen_line { :present } else { :absent }
    // The shell exited, but something that it started outlasted the time limit.
    :exited(_) => :timed_out
    :timed_out => :timed_out
    :killed(signal) => :killed(signal)
    :canceled => fail CannotRun { reason: "it was interrupted" }
    :needs_terminal => fail CannotRun { reason: "it tried to use the terminal" }
    :not_runnable => fail CannotRun { reason: "the shell isn't a program" }
    :failed(cause) => fail CannotRun { reason: "the shell didn't start: {cause}" }
    :too_large => panic("a trial's output has no limit")
  }
}
