// Starts the pipeline with pipes from this program to every stage, and tells how each stage ended.
//
// One shell runs all of the stages, so that they share `$$`. It can't inherit their pipes, since
// dash only has ten descriptors. So each stage's pipes go to a small process, its holder, and the
// stage opens them through /proc. Named pipes won't do, as `cat /dev/stdin` would wait for a
// writer.
import exec
import net
import ./lab { CannotRun }
import ./pipeline { Pipeline }
import ./shell { Shell, did_not_start, grace, not_a_program, system_shell }

const last_signal = 64

pub type Status = exited(Int) | killed(Int)

// The signal that killed the stage, or its command, which a shell reports by adding 128.
pub fn Status.signal(self) -> Int? {
  match self {
    :killed(signal) => signal
    :exited(code) => if 128 < code <= 128 + last_signal { code - 128 } else { none }
  }
}

// `notice` is what the shell said of a stage that was killed, such as "Segmentation fault".
pub data Exit { status: Status, notice: List<u8> = [] }

pub data Streams { input: net.ConnId, output: net.ConnId, errors: net.ConnId }

// Its descriptors 1 and 2 are the stage's, 3 is the stage's input, and 4 takes the report of how
// the stage ended. It ends once its own standard input has a line or is closed.
type Holder { child: exec.Child, input: net.Conn, report: net.Conn }

// A pipeline of one stage has no holders, since that stage is the shell itself.
pub type Launch { shell: exec.Child, holders: List<Holder>, pub readonly stages: List<Streams> }

pub fn Launch.new(shell: Shell, folder: Path?, pipeline: Pipeline) -> Launch {
  claim before exec.start(_, options) { options.folder == folder }

  piped = exec.Start { input: :pipe, output: :pipe, error: :pipe, folder }
  commands = pipeline.stages()
  if commands is [command] {
    child = start(shell.command(command), exec.Start { ..piped, group: shell.group() })
    return Launch { stages: [streams_of(child)], holders: [], shell: child }
  }

  holders = commands.map(_ => Holder(piped))
  script = script_for(pipeline, holders.map(holder => "/proc/{Exec.pid(holder.child)}/fd"))
  Launch {
    shell: start(shell.command(script), exec.Start { folder, group: shell.group() }),
    stages: holders.map(holder => Streams { ..streams_of(holder.child), input: holder.input.id() }),
    holders,
  }
}

fn Holder.new(piped: exec.Start) -> Holder {
  (from_input, input) = make_pipe()
  (report, to_report) = make_pipe()
  options = exec.Start { ..piped, extra_fds: [from_input.id(), to_report.id()], group: :new_group }

  Holder { child: start(system_shell("read line"), options), input, report }
}

// `descriptors` has the folder of each holder's. If those are A and B, the script for `sort | uniq`
// is this, but all on one line, since the shell's errors give line numbers:
//
//   exec <A/3 >B/1;
//   (exec >A/4 2>&1; trap 'echo $? ${BASH_VERSION+bash}' EXIT;
//     (trap - EXIT; echo >A/0; sort ) <A/3 >A/1 2>A/2) |
//   (exec >B/4 2>&1; trap 'echo $? ${BASH_VERSION+bash}' EXIT;
//     (trap - EXIT; echo >B/0;  uniq) <B/3 >B/1 2>B/2)
//
// The shell itself keeps the two ends of the pipeline, as it does in a trial. The `|` carries
// nothing, but has the shell start the stages as it would in the real pipeline.
fn script_for(pipeline: Pipeline, descriptors: [Text]) -> Text {
  last = descriptors.size - 1
  stages = List.filled_by(descriptors.size, at => {
    command = pipeline.standalone_stage(at)

    // Only the last stage can end in a comment, which would swallow the rest of the script's line.
    end_comment = if at == last and command.has('#') { "\n" } else { "" }
    stage_script("{command}{end_comment}", descriptors[at])
  })

  "exec <{descriptors[0]}/3 >{descriptors[last]}/1; {stages.join(" | ")}"
}

// The inner subshell is the stage. It can't report how it ends, since it may `exec`, set a trap of
// its own or be killed. So the outer one waits for it, and writes what `parse_exit` reads.
fn stage_script(command: Str, fd: Str) -> Text {
  report_exit = "exec >{fd}/4 2>&1; trap 'echo $? $\{BASH_VERSION+bash}' EXIT"
  pipes = "<{fd}/3 >{fd}/1 2>{fd}/2"

  // Bash would list the outer trap to a stage that runs `trap`.
  hide_trap = "trap - EXIT"

  // Once the stage has opened its pipes, the holder has to end, or they would never close.
  release_holder = "echo >{fd}/0"
  "({report_exit}; ({hide_trap}; {release_holder}; {command}) {pipes})"
}

// Returns each stage's exit. Fails with NoAnswer if the run is stopped first, or if the shell that
// runs its stages is killed.
pub fn Launch.wait(self) -> List<Exit> {
  // A process that had to be killed outlasted the time limit, even if the run's own timer is later.
  if exec.wait_and_kill_leftovers(@shell) is not some(false) { fail NoAnswer {} }

  status: Status = match exec.wait_for_end(@shell) {
    :exited(code) => :exited(code)
    :killed(signal) => :killed(signal)
    :timed_out => fail NoAnswer {}
    :gone => panic("only this task waits for the shell")
  }

  if @holders.is_empty() { return [Exit { status }] }
  if status is :killed(_) { fail NoAnswer {} }
  @holders.map(holder => {
    Net.close(streams_of(holder.child).input)  // Its stage may never have started.
    var report = List<u8>()
    while (holder.report.next() catch _ { fail NoAnswer {} }) is some(bytes) {
      report.extend(bytes)
    }

    parse_exit(report) else fail NoAnswer {}
  })
}

// A report is any notice, and then a line with the exit code. Bash's notice isn't kept, since it
// quotes this module's script.
fn parse_exit(report: [u8]) -> Exit? {
  last_line = try (try report.strip_suffix("\n")).split('\n').last()
  notice = report[..report.size - last_line.size - 1]
  (code, bash) = last_line.cut(' ')
  status = Status.exited(try code.to_int())
  if notice.is_empty() { return Exit { status } }
  signal = status.signal() else return Exit { status }
  if bash is none { Exit { status, notice } } else { Exit { status: :killed(signal) } }
}

pub fn Launch.stop(self) { _ = as_cleanup(() => exec.stop(@shell, :term, grace)) }

fn start(command: Command, options: exec.Start) -> exec.Child {
  match exec.start(command, options) {
    :started(child) => child
    :not_runnable => fail not_a_program()
    :failed(cause) => fail did_not_start("{cause}")
  }
}

fn streams_of(child: exec.Child) -> Streams {
  Streams {
    input: Exec.stream(child, :input) else panic("the input is a pipe"),
    output: Exec.stream(child, :output) else panic("the output is a pipe"),
    errors: Exec.stream(child, :error) else panic("the error stream is a pipe"),
  }
}

// Returns the end to read from, and then the end to write to.
fn make_pipe() -> (net.Conn, net.Conn) {
  match Exec.pipe() {
    :ok(from, to) => (from, to)
    :failed(cause) => fail CannotRun { reason: "a pipe couldn't be made: {cause}" }
  }
}
