// whyline --line LINE [--file NAME]... PIPELINE [FILE]
// whyline --missing LINE [--file NAME]... PIPELINE [FILE]
import cli
import io
import sockets
import system
import tasks
import ./advice
import ./confirm { NotConfirmed, Rig, Story }
import ./lab { CannotRun, Lab, Trials, trials_run }
import ./options { BadArgument, Options, Question }
import ./pipeline { Pipeline }
import ./recording { Recording }
import ./runner { Runner }
import ./sample { NamedFile, Sample, all_lines }
import ./search { Finding, NoExample }
import ./shell { Shell }
import ./target { Target }
import ./walkthrough { Subject }

table Ending  | code: u8 {
  minimal     | 0
  no_example  | 1
  trouble     | 2
  not_minimal | 3
  one_line    | 4
}

fn explain(options: Options, sample: Sample) -> Ending {
  claim before walkthrough.render(_, story) {
    last Rig.confirm returned confirmed and identical(confirmed, story)
  }

  // The tapped runs and the walkthrough take their lines from this sample.
  claim before Rig.confirm(rig, _) { rig.sample == sample }
  claim before walkthrough.render(subject, _) { subject.sample == sample }

  // There's one search, and no trial but its own and those that confirm what it found.
  claim find.calls.size <= 1 and Rig.confirm.calls.size <= 1
  claim never uses Lab.run except [find]
  claim never uses Runner.run_trial except [find, Rig.confirm]

  // The exit code says what the search found, once its walkthrough has been written in full.
  claim before Rig.confirm(_, finding) { last find returned found and found == finding }
  claim before io.write_stdout(bytes) {
    last walkthrough.render returned page and bytes == system.raw_name_bytes(page)
  }

  claim (succeeds and result.code is 0 | 3 | 4) == io.write_stdout returned _
  claim if succeeds and result.code is 0 | 3 | 4 {
    last find returned finding
      and (result.code == 0) == finding.is_minimal()
      and (result.code == 4) == (finding is :dropped(_))
  }

  Question { pipeline, target, from } = options.question(sample)
  shell = checked_shell(options, sample, pipeline)
  rig = Rig { shell, pipeline, sample, target, blank: Recording(target, options.show) }
  with Trials = rig.runner() {
    finding = find(options, sample, target, from) catch NoExample(cause) {
      return report_no_example(rig, cause)
    }

    tell(rig, rig.confirm(finding), options.shell)
    ending_of(finding)
  }
}

// Returns the user's shell, once it has accepted the syntax of the pipeline and of each stage.
fn checked_shell(options: Options, sample: Sample, pipeline: Pipeline) -> Shell {
  shell = Shell { program: shell_program(options.shell, sample), timeout: options.timeout }
  for script in Set.of([pipeline.text] + pipeline.stages()) { shell.check_syntax(script) }
  shell
}

// With files, runs start in other folders, where a relative path would lead nowhere.
fn shell_program(typed: Str, sample: Sample) -> Text {
  if not sample.has_files() or not typed.has('/') or typed.starts_with("/") { return typed }
  here = io.real_path(".") catch e { fail CannotRun { reason: "{e}" } }
  "{here}/{typed}"
}

fn find(options: Options, sample: Sample, target: Target, from: Size?) -> Finding {
  // Whether or not the search finds anything, it runs no more trials than the user allowed.
  claim trials_run() <= options.trials
  claim if succeeds {
    if options.missing is none {
      any search.explain_line(lab, _) returned _ { result.is_sound(lab, sample) }
    } else {
      any search.explain_absence(lab, _, _, _) returned _ { result.is_sound(lab, sample) }
    }
  }

  var lab = Lab(options.trials, options.jobs)
  if options.missing is none { return search.explain_line(edit lab, sample) }
  search.explain_absence(edit lab, sample, target, from)
}

// Prints the walkthrough, after any warning about it.
fn tell(rig: Rig, story: Story, typed_shell: Str) {
  proved require story.keeps(rig.sample.headers)

  if needs_no_input(story) {
    io.print_error(
      "whyline: no input is needed. If the first stage names a file, pass that as FILE instead, or use --file"
    )
  }

  subject = Subject {
    pipeline: rig.pipeline,
    sample: rig.sample,
    target: rig.target,
    shell: typed_shell,
    locale: locale(),
  }

  // The shell and the locale are named as they were typed, even if that isn't UTF-8.
  io.write_stdout(system.raw_name_bytes(walkthrough.render(subject, story)))
}

// Whether a trial with no lines at all gave the line. The example is then empty, unless it has to
// keep a header. If that's its only line, the trial that showed it to be spare had no lines.
fn needs_no_input(story: Story) -> Bool {
  :appears(demo, minimality) = story else return false
  has_spare_header = minimality is :minimal_except(spare, _) and not spare.is_empty()
  demo.lines.is_empty() or (demo.lines.size == 1 and has_spare_header)
}

// A reader in another locale may see sort and ranges such as [a-z] act differently.
fn locale() -> Text? {
  settings = [
    ("LC_ALL", Env.get("LC_ALL")),
    ("LC_COLLATE", Env.get("LC_COLLATE")),
    ("LANG", Env.get("LANG")),
  ]
  for (name, value) in settings {
    if value is some(text) and text != "" { return "{name}={text}" }
  }

  none
}

fn ending_of(finding: Finding) -> Ending {
  match finding {
    :example(example) => if example.minimality is :minimal { :minimal } else { :not_minimal }
    :dropped(_) => :one_line
  }
}

fn report_no_example(rig: Rig, cause: NoExample) -> Ending {
  if cause is :not_in_output | :no_source
      and rig.tap(all_lines(rig.sample.line_count())) is some(stages) {
    for message in advice.stage_errors(stages) { _ = complain(:no_example, message) }
  }

  complain(:no_example, advice.reason(cause))
}

fn complain(ending: Ending, message: Str) -> Ending {
  io.print_error("whyline: {message}")
  ending
}

fn explain_or_complain(options: Options, sample: Sample) -> Ending {
  explain(options, sample) catch e {
    // After a signal, any failure is only a sign of that.
    if tasks.is_canceled() { return complain(:trouble, "interrupted") }
    match e {
      BadArgument(cause) => complain(:trouble, cause.message)
      NotConfirmed(cause) =>
        complain(:no_example, "when the example was run again, {cause.message}")
      CannotRun(cause) => complain(:trouble, "can't run the pipeline: {cause.reason}")
      NoAnswer(_) => complain(:trouble, "the trials were cut short")
      io.Error(cause) => complain(:trouble, "the output is incomplete: {cause}")
    }
  }
}

fn read_sample(options: Options) -> Sample {
  // The sample is all of the input, unless there are files and that would have to be typed.
  claim if succeeds {
    (last io.Reader.read_all returned input and result.input().bytes == input)
      or (result.input().bytes.is_empty()
        and result.has_files()
        and options.file is none
        and Terminal.is_terminal(:input) returned true)
  }

  // After it comes all of each named file, in the order given.
  claim if succeeds {
    result.sections.size == options.names.size + 1 and every at in 0..options.names.size {
      file = result.sections[at + 1]
      file.name == options.names[at].text() and any io.read(path, _) returned bytes {
        path == path_of(options.names[at]) and bytes == file.bytes
      }
    }
  }

  // Their first lines are headers with --header, and otherwise no line is.
  claim if succeeds {
    if options.header { result.has_first_lines_as_headers() } else { result.headers.is_empty() }
  }

  var files = List<NamedFile>()
  for done, name in options.names {
    invariant files.size == done and every at in 0..done {
      files[at].name == options.names[at].text() and any io.read(path, _) returned bytes {
        path == path_of(options.names[at]) and bytes == files[at].bytes
      }
    }

    files.push(NamedFile { name: name.text(), bytes: io.read(path_of(name)) })
  }

  // The files may be all that the pipeline reads, so don't wait for someone to type.
  if not files.is_empty() and options.file is none and Terminal.is_terminal(:input) {
    return Sample([], files, has_headers: options.header)
  }

  Sample(io.reader_or_stdin(options.file?.path()).read_all(), files, has_headers: options.header)
}

fn path_of(name: cli.Setting) -> Path { "{name.setting()}" }

fn main() -> u8 {
  // Apart from --help, the codes for a walkthrough only ever come from `explain`.
  claim if result is 0 | 3 | 4 {
    cli.report called or (last explain returned ending and result == ending.code)
  }

  claim before explain(_, sample) { last read_sample returned whole and sample == whole }

  options = cli.read<Options>("whyline") catch e { return cli.report(e) }
  options.check_names() catch e { return complain(:trouble, e.message).code }
  sample = read_sample(options) catch e { return complain(:trouble, "{e}").code }

  // Trials have process groups of their own, so the terminal's Ctrl-C doesn't reach them.
  (ending, received) =
    sockets.until_signal([:int, :term, :hup], 5s, () => explain_or_complain(options, sample))
  if received is some(signal) { Signals.exit_with_signal(signal) }
  ending.code
}
