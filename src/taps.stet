// Runs the pipeline with a tap on every pipe. The stages all run at once, and this program carries
// the bytes between them. Running one after another would never get past `yes | head`.
import exec
import net
import tasks
import unix
import ./launch { Launch, Status, Streams }
import ./pipeline { Pipeline }
import ./recording { Recording }
import ./shell { Shell }

const chunk_bytes = 64 << 10

// What became of a stage's output.
pub type Flow =
  | passed_on
  | cut_off           // The next stage stopped reading before this one had finished writing.
  | outlasted_reader  // The same, except that this one was left to finish.

pub data StageRun {
  command: Text,
  output: Recording,
  errors: Recording,
  status: Status,
  flow: Flow = :passed_on,
}

pub fn StageRun.was_cut_off(self) -> Bool { @flow is :cut_off }

// A stage that's cut off may be in the middle of a longer line, which begins like the target.
pub fn StageRun.wrote_target(self) -> Bool {
  spec watcher = @output.watcher
  claim result
    == if @was_cut_off() {
      watcher.target.is_an_ended_line_of(watcher.stream)
    } else {
      watcher.target.is_a_line_of(watcher.stream)
    }

  if @was_cut_off() { @output.watcher.has_seen_ended_line() } else { @output.has_target() }
}

// Whether it ended by the SIGPIPE that's usual in a stage that's cut off.
pub fn StageRun.has_broken_pipe(self) -> Bool {
  @was_cut_off() and @status.signal() == unix.SignalKind.pipe.number
}

// Whether it was killed other than by being cut off.
pub fn StageRun.was_killed(self) -> Bool { @status.signal() is not none and not @has_broken_pipe() }

// Each stream is recorded in a copy of `blank`. The stages from `finish_from` on are never cut off.
// Returns none if the run times out or is canceled, or the shell of several stages is killed.
pub fn run(
  shell: Shell,
  folder: Path?,
  pipeline: Pipeline,
  input: [u8],
  blank: Recording,
  finish_from: Size? = none,
) -> List<StageRun>? {
  claim before exec.start(_, options) { options.folder == folder }

  launch = Launch(shell, folder, pipeline)
  ending = tasks.within(
    shell.timeout,
    () => tasks.all(() => launch.wait(), () => carry(launch.stages, input, blank, finish_from)),
  ) catch NoAnswer(_) {
    return stop(launch)
  }

  :whole((exits, traffic)) = ending else return stop(launch)
  commands = pipeline.stages()
  List.filled_by(commands.size, at => {
    Traffic { output, errors, flow } = traffic[at]
    var stage = StageRun { command: commands[at], output, errors, status: exits[at].status, flow }

    stage.errors.add(exits[at].notice)
    stage
  })
}

fn stop(launch: Launch) -> List<StageRun>? {
  launch.stop()
  none
}

// What one stage wrote.
type Traffic { output: Recording, errors: Recording, flow: Flow }

fn carry(
  stages: [Streams],
  input: [u8],
  blank: Recording,
  finish_from: Size? = none,
) -> List<Traffic> {
  tasks.all(
    () => feed(stages[0].input, input),
    () => tasks.map_index(stages.size, at => {
      may_finish = finish_from is some(first) and at >= first
      watch(stages[at], stages.get(at + 1)?.input, blank, may_finish)
    }),
  ).1
}

// The first stage needn't read all of its input.
fn feed(pipe: net.ConnId, input: [u8]) {
  if Net.write(pipe, input) is not :sent | :closed { fail NoAnswer {} }
  Net.close(pipe)
}

fn watch(stage: Streams, next_input: net.ConnId?, blank: Recording, may_finish: Bool) -> Traffic {
  ((output, flow), (errors, _)) = tasks.all(
    () => relay(stage.output, next_input, blank, may_finish),
    () => relay(stage.errors, none, blank, may_finish),
  )
  Traffic { output, errors, flow }
}

// Records `from` and passes it on. When either side closes, so does the other, as with a real pipe:
// the reader sees the end of its input, or the writer gets SIGPIPE. But a writer that `may_finish`
// is recorded to its end.
fn relay(
  from: net.ConnId,
  to: net.ConnId?,
  blank: Recording,
  may_finish: Bool,
) -> (Recording, Flow) {
  var recording = blank, chunk = List<u8>(), flow = Flow.passed_on
  while flow is not :cut_off {
    chunk.clear()
    match Net.read(from, edit chunk, chunk_bytes) {
      :ok(_) => recording.add(chunk)
      :closed => break
      :timed_out | :canceled | :malformed => fail NoAnswer {}
    }

    if to is some(pipe) and flow is :passed_on {
      match Net.write(pipe, chunk) {
        :sent => {}
        :closed => flow = if may_finish { :outlasted_reader } else { :cut_off }
        :timed_out | :canceled | :malformed => fail NoAnswer {}
      }
    }
  }

  Net.close(from)
  if to is some(pipe) { Net.close(pipe) }
  (recording, flow)
}
