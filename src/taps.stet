// Runs the pipeline with a tap on every pipe. The stages all run at once, and this program carries
// the bytes between them. Running one after another would never get past `yes | head`.
import exec
import net
import tasks
import unix
import ./launch { Launch, Status, Streams }
import ./pipeline { Pipeline }
import ./recording { Recording }
import ./shell { Shell }

const chunk_bytes = 64 << 10

// `was_cut_off` means that the next stage stopped reading before this one had finished writing.
pub data StageRun {
  command: Text,
  output: Recording,
  errors: Recording,
  status: Status,
  was_cut_off: Bool = false,
}

// A stage that's cut off may be in the middle of a longer line, which begins like the target.
pub fn StageRun.wrote_target(self) -> Bool {
  spec watcher = @output.watcher
  claim result
    == if @was_cut_off {
      watcher.target.is_an_ended_line_of(watcher.stream)
    } else {
      watcher.target.is_a_line_of(watcher.stream)
    }

  if @was_cut_off { @output.watcher.has_seen_ended_line() } else { @output.has_target() }
}

// Whether it ended by the SIGPIPE that's usual in a stage that's cut off.
pub fn StageRun.has_broken_pipe(self) -> Bool {
  @was_cut_off and @status.signal() == unix.SignalKind.pipe.number
}

// Whether it was killed other than by being cut off.
pub fn StageRun.was_killed(self) -> Bool { @status.signal() is not none and not @has_broken_pipe() }

// Each stream is recorded in a copy of `blank`. Returns none if the run times out or is canceled.
pub fn run(
  shell: Shell,
  folder: Path?,
  pipeline: Pipeline,
  input: [u8],
  blank: Recording,
) -> List<StageRun>? {
  claim before exec.start(_, options) { options.folder == folder }

  launch = Launch(shell, folder, pipeline)
  ending = tasks.within(
    shell.timeout,
    () => tasks.all(() => launch.wait(), () => carry(launch.stages, input, blank)),
  ) catch NoAnswer(_) {
    return stop(launch)
  }

  :whole((exits, traffic)) = ending else return stop(launch)
  List.filled_by(pipeline.stages.size, at => {
    Traffic { output, errors, was_cut_off } = traffic[at]
    command = pipeline.stages[at]
    var stage = StageRun { command, output, errors, status: exits[at].status, was_cut_off }
    stage.errors.add(exits[at].notice)
    stage
  })
}

fn stop(launch: Launch) -> List<StageRun>? {
  launch.stop()
  none
}

// What one stage wrote.
type Traffic { output: Recording, errors: Recording, was_cut_off: Bool }

fn carry(stages: [Streams], input: [u8], blank: Recording) -> List<Traffic> {
  tasks.all(
    () => feed(stages[0].input, input),
    () => tasks.map_index(stages.size, at => watch(stages[at], stages.get(at + 1)?.input, blank)),
  ).1
}

// The first stage needn't read all of its input.
fn feed(pipe: net.ConnId, input: [u8]) {
  if Net.write(pipe, input) is not :sent | :closed { fail NoAnswer {} }
  Net.close(pipe)
}

fn watch(stage: Streams, next_input: net.ConnId?, blank: Recording) -> Traffic {
  ((output, was_cut_off), (errors, _)) =
    tasks.all(() => relay(stage.output, next_input, blank), () => relay(stage.errors, none, blank))
  Traffic { output, errors, was_cut_off }
}

// Records `from` and passes it on. When either side closes, so does the other, as with a real pipe:
// the reader sees the end of its input, or the writer gets SIGPIPE. Also returns whether the reader
// closed first.
fn relay(from: net.ConnId, to: net.ConnId?, blank: Recording) -> (Recording, Bool) {
  var recording = blank, chunk = List<u8>(), was_cut_off = false
  while not was_cut_off {
    chunk.clear()
    match Net.read(from, edit chunk, chunk_bytes) {
      :ok(_) => recording.add(chunk)
      :closed => break
      :timed_out | :canceled | :malformed => fail NoAnswer {}
    }

    if to is some(pipe) {
      match Net.write(pipe, chunk) {
        :sent => {}
        :closed => was_cut_off = true
        :timed_out | :canceled | :malformed => fail NoAnswer {}
      }
    }
  }

  Net.close(from)
  if to is some(pipe) { Net.close(pipe) }
  (recording, was_cut_off)
}
