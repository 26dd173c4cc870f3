// Real trials. Each gives the whole pipeline to a shell, just as the user wrote it.
import exec
import tasks
import ./folder { with_folder, write_files }
import ./lab { CannotRun, Outcome, Trials }
import ./sample { Sample, Subset }
import ./shell { Shell, did_not_start, grace, not_a_program }
import ./target { Target, Watcher }

pub data Runner { shell: Shell, pipeline: Str, sample: read Sample, target: read Target }

pub Runner is Trials {
  fn run(self, subsets: [Subset]) -> Trials.run {
    // Each subset gets one trial, and that trial's outcome.
    claim Runner.run_trial.calls.size <= subsets.size
    claim if result is :ok(outcomes) {
      outcomes.size == subsets.size and every at in 0..subsets.size {
        any Runner.run_trial(_, subset) returned outcome {
          subset == subsets[at] and outcome == outcomes[at]
        }
      }
    }

    :ok(tasks.map(subsets, subset => @run_trial(subset, _ => {})) catch e { return :failed(e) })
  }
}

// `on_output` is given each piece of the standard output.
pub fn Runner.run_trial(self, subset: [Size], on_output: fn([u8])) -> Outcome {
  // It has the outcome of one run of those lines.
  claim Runner.run_in.calls.size <= 1
  claim never uses exec.run_streaming except [Runner.run_in]
  claim if succeeds {
    last Runner.run_in(runner, _, lines, _) returned outcome
      and identical(runner, self)
      and lines == subset
      and result == outcome
  }

  // If there are files, it starts in a folder where they've been written with those lines.
  claim before Runner.run_in(_, folder, _, _) {
    if folder is some(path) {
      write_files(path, @sample, subset) returned _
    } else {
      not @sample.has_files()
    }
  }

  with_folder(@sample, subset, folder => @run_in(folder, subset, on_output))
}

fn Runner.run_in(self, folder: Path?, subset: [Size], on_output: fn([u8])) -> Outcome {
  // The pipeline is run once, on those lines' bytes and nothing else.
  claim exec.run_streaming.calls.size == 1
  claim before exec.run_streaming(_, start, input: input) {
    start.folder == folder and input is some(bytes) and bytes == @sample.input().joined(subset)
  }

  // It's evidence exactly if it ended by itself, with all of its output read.
  claim (succeeds and result is :present | :absent)
    == any exec.run_streaming returned run { run.status is :exited(_) and run.complete }
  claim if succeeds and result is :present | :absent {
    any Watcher.has_seen_line(watcher) returned _ {
      (result is :present) == @target.is_a_line_of(watcher.stream)
    }
  }

  var watcher = Watcher(@target)
  run = exec.run_streaming(
    @shell.command(@pipeline),
    exec.Start { error: :discard, folder, group: @shell.group() },
    timeout: @shell.timeout,
    input: @sample.input().bytes_of(subset),
    stop: exec.StopOptions { grace },
    on_output: bytes => {
      claim watcher.stream == (old watcher).stream + bytes

      watcher.add(bytes)
      on_output(bytes)
    },
  ) catch e {
    return why_unfinished(e.result.status)
  }

  // Any exit code will do, since grep exits with 1 whenever it selects nothing.
  if run.status is not :exited(_) { return why_unfinished(run.status) }
  if watcher.has_seen_line() { :present } else { :absent }
}

fn why_unfinished(status: exec.ExitStatus) -> Outcome {
  claim if succeeds { result is :timed_out | :killed(_) }

  match status {
    // The shell exited, but something that it started outlasted the time limit.
    :exited(_) => :timed_out
    :timed_out => :timed_out
    :killed(signal) => :killed(signal)
    :canceled => fail CannotRun { reason: "it was interrupted" }
    :needs_terminal => fail CannotRun { reason: "it tried to use the terminal" }
    :not_runnable => fail not_a_program()
    :failed(cause) => fail did_not_start("{cause}")
    :too_large => panic("a trial's output has no limit")
  }
}
