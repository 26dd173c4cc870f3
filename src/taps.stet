// Runs the pipeline with a tap on every pipe. The stages all run at once, and this program carries
// the bytes between them. Running one after another would never get past `yes | head`.
import exec
import net
import tasks
import unix
import ./lab { CannotRun }
import ./recording { Recording }
import ./shell { Shell, grace }

const chunk_bytes = 64 << 10
const last_signal = 64

pub type Status = exited(Int) | killed(Int)

// `was_cut_off` means that the next stage stopped reading before this one had finished writing.
pub data StageRun {
  command: Text,
  output: Recording,
  errors: Recording,
  status: Status,
  was_cut_off: Bool = false,
}

// A stage that's cut off may be in the middle of a longer line, which begins like the target.
pub fn StageRun.wrote_target(self) -> Bool {
  spec watcher = @output.watcher
  claim result
    == if @was_cut_off {
      watcher.target.is_an_ended_line_of(watcher.stream)
    } else {
      watcher.target.is_a_line_of(watcher.stream)
    }

  if @was_cut_off { @output.watcher.has_seen_ended_line() } else { @output.has_target() }
}

// Whether it ended by the SIGPIPE that's usual in a stage that's cut off.
pub fn StageRun.has_broken_pipe(self) -> Bool {
  @was_cut_off and @status.signal() == unix.SignalKind.pipe.number
}

// Whether it was killed other than by being cut off.
pub fn StageRun.was_killed(self) -> Bool { @status.signal() is not none and not @has_broken_pipe() }

// The signal that killed the stage's shell, or its command, which a shell reports by adding 128.
fn Status.signal(self) -> Int? {
  match self {
    :killed(signal) => signal
    :exited(code) => if 128 < code <= 128 + last_signal { code - 128 } else { none }
  }
}

type Stage {
  command: Text,
  child: exec.Child,
  input: net.ConnId,
  output: net.ConnId,
  errors: net.ConnId,
}

// Each stream is recorded in a copy of `blank`. Returns none if the run times out or is canceled.
pub fn run(
  shell: Shell,
  folder: Path?,
  commands: [Text],
  input: [u8],
  blank: Recording,
) -> List<StageRun>? {
  claim before exec.start(_, options) { options.folder == folder }

  stages = commands.map(command => start(shell, folder, command))
  ending = tasks.within(
    shell.timeout,
    () => tasks.all(
      () => feed(stages[0].input, input),
      () => tasks.map_index(stages.size, at => watch(stages[at], stages.get(at + 1)?.input, blank)),
    ),
  ) catch NoAnswer(_) {
    return stop(stages)
  }

  :whole((_, runs)) = ending else return stop(stages)
  runs
}

fn start(shell: Shell, folder: Path?, command: Str) -> Stage {
  options = exec.Start { input: :pipe, output: :pipe, error: :pipe, folder, group: shell.group() }
  child = match exec.start(shell.command(command), options) {
    :started(started) => started
    :not_runnable => fail CannotRun { reason: "the shell isn't a program" }
    :failed(cause) => fail CannotRun { reason: "the shell didn't start: {cause}" }
  }

  input = Exec.stream(child, :input) else panic("the input is a pipe")
  output = Exec.stream(child, :output) else panic("the output is a pipe")
  errors = Exec.stream(child, :error) else panic("the error stream is a pipe")
  Stage { command, child, input, output, errors }
}

// They're stopped together, since after Ctrl-C there isn't time to wait for each in turn and then
// remove the run's folder.
fn stop(stages: [Stage]) -> List<StageRun>? {
  last = stages.size - 1
  _ = as_cleanup(
    () => tasks.map_index(stages.size, nth => exec.stop(stages[last - nth].child, :term, grace))
  )
  none
}

// The first stage needn't read all of its input.
fn feed(pipe: net.ConnId, input: [u8]) {
  if Net.write(pipe, input) is not :sent | :closed { fail NoAnswer {} }
  Net.close(pipe)
}

fn watch(stage: Stage, next_input: net.ConnId?, blank: Recording) -> StageRun {
  ((output, was_cut_off), (errors, _)) =
    tasks.all(() => relay(stage.output, next_input, blank), () => relay(stage.errors, none, blank))

  // A process that had to be killed outlasted the time limit, even if the run's own timer is later.
  if exec.wait_and_kill_leftovers(stage.child) is not some(false) { fail NoAnswer {} }

  status: Status = match exec.wait_for_end(stage.child) {
    :exited(code) => :exited(code)
    :killed(signal) => :killed(signal)
    :timed_out => fail NoAnswer {}
    :gone => panic("only this task waits for the stage")
  }

  StageRun { command: stage.command, output, errors, status, was_cut_off }
}

// Records `from` and passes it on. When either side closes, so does the other, as with a real pipe:
// the reader sees the end of its input, or the writer gets SIGPIPE. Also returns whether the reader
// closed first.
fn relay(from: net.ConnId, to: net.ConnId?, blank: Recording) -> (Recording, Bool) {
  var recording = blank, chunk = List<u8>(), was_cut_off = false
  while not was_cut_off {
    chunk.clear()
    match Net.read(from, edit chunk, chunk_bytes) {
      :ok(_) => recording.add(chunk)
      :closed => break
      :timed_out | :canceled | :malformed => fail NoAnswer {}
    }

    if to is some(pipe) {
      match Net.write(pipe, chunk) {
        :sent => {}
        :closed => was_cut_off = true
        :timed_out | :canceled | :malformed => fail NoAnswer {}
      }
    }
  }

  Net.close(from)
  if to is some(pipe) { Net.close(pipe) }
  (recording, was_cut_off)
}
