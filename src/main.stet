// whyline --line LINE [--file NAME]... PIPELINE [FILE]
// whyline --missing LINE [--file NAME]... PIPELINE [FILE]
import cli
import io
import sockets
import system
import tasks
import ./advice
import ./confirm { NotConfirmed, Rig, Story }
import ./lab { CannotRun, Jobs, Lab, Trials, trials_run }
import ./pipeline { Pipeline, Problem }
import ./place { Place }
import ./recording { Recording }
import ./runner { Runner }
import ./sample { NamedFile, Sample, all_lines }
import ./search { Finding, NoExample }
import ./shell { Shell }
import ./spelling
import ./target { Target }
import ./walkthrough { Subject }

// Explains one output line of a shell pipeline, by rerunning the pipeline on fewer and fewer lines
// of FILE, or of standard input, and of any files that --file names. It runs many times, so give it
// only commands that you trust.
data Options {
  pipeline: Text,
  file: cli.FileOrDash?,
  names: List<cli.Setting>,  // a file in this folder that the pipeline reads, to shrink and post
  header: Bool,  // the input and each named file begin with a header, which every example keeps
  line: cli.AnyText?,  // explain why this line came out
  missing: cli.AnyText?,  // explain why this line didn't
  from: Place?,  // with --missing, the line of the input or of a file that should have produced it
  trim: Bool,  // ignore spaces, tabs and CRs at the ends of that line
  trials: Count = 2000,  // the most trials that the search may run
  timeout: TimeLimit = 10s,  // the time limit for each trial
  jobs: Jobs = 4,  // how many trials to run at once
  show: Count = 40,  // the most lines to show from each pipe
  shell: Text = "sh",  // the shell that runs the pipeline
}
  where (line is none) != (missing is none), "give either --line or --missing",
    from is none or missing is not none, "--from only goes with --missing",
    (from?.number else 1) >= 1, "--from must be at least 1"

type Count = Int where 1 <= it
type TimeLimit = Duration where it > 0s, "has to be more than 0s"

Options is cli.Cli {
  pipeline as "PIPELINE",
  file as "FILE",
  names as "--file NAME",
  line as "-l --line LINE",
  missing as "-m --missing LINE",
  from as "--from [NAME:]N",
  jobs as "-j --jobs",
  shell as "--shell PROGRAM"
}

table Ending  | code: u8 {
  minimal     | 0
  no_example  | 1
  trouble     | 2
  not_minimal | 3
  one_line    | 4
}

fn explain(options: Options, sample: Sample) -> Ending {
  claim before walkthrough.render(_, story) {
    last Rig.confirm returned confirmed and identical(confirmed, story)
  }

  // The tapped runs and the walkthrough take their lines from this sample.
  claim before Rig.confirm(rig, _) { rig.sample == sample }
  claim before walkthrough.render(subject, _) { subject.sample == sample }

  // There's one search, and no trial but its own and those that confirm what it found.
  claim find.calls.size <= 1 and Rig.confirm.calls.size <= 1
  claim never uses Lab.run except [find]
  claim never uses Runner.run_trial except [find, Rig.confirm]

  // The exit code says what the search found, once its walkthrough has been written in full.
  claim before Rig.confirm(_, finding) { last find returned found and found == finding }
  claim before io.write_stdout(bytes) {
    last walkthrough.render returned page and bytes == system.raw_name_bytes(page)
  }

  claim (succeeds and result.code is 0 | 3 | 4) == io.write_stdout returned _
  claim if succeeds and result.code is 0 | 3 | 4 {
    last find returned finding
      and (result.code == 0) == finding.is_minimal()
      and (result.code == 4) == (finding is :dropped(_))
  }

  pipeline = Pipeline.parse(options.pipeline)
  line = options.line else options.missing else panic("Options has one of the two")
  if line.text().has('\n') {
    return complain(:trouble, "the line to explain can't contain a newline")
  }

  from = options.from.map(place => place.position_in(sample)) catch e {
    return complain(:trouble, e.message)
  }

  shell = Shell { program: shell_program(options.shell, sample), timeout: options.timeout }
  for script in Set.of([pipeline.text] + pipeline.stages()) { shell.check_syntax(script) }

  target = Target(system.raw_name_bytes(line.text()), ignores_padding: options.trim)
  rig = Rig { shell, pipeline, sample, target, blank: Recording(target, options.show) }
  with Trials = rig.runner() {
    finding = find(options, sample, target, from) catch NoExample(cause) {
      return report_no_example(rig, cause)
    }

    story = rig.confirm(finding)
    if needs_no_input(story) {
      io.print_error(
        "whyline: no input is needed. If the first stage names a file, pass that as FILE instead, or use --file"
      )
    }

    subject = Subject { pipeline, sample, target, shell: options.shell, locale: locale() }

    // The shell and the locale are named as they were typed, even if that isn't UTF-8.
    io.write_stdout(system.raw_name_bytes(walkthrough.render(subject, story)))
    match finding {
      :example(example) => if example.minimality is :minimal { :minimal } else { :not_minimal }
      :dropped(_) => :one_line
    }
  }
}

fn find(options: Options, sample: Sample, target: Target, from: Size?) -> Finding {
  // Whether or not the search finds anything, it runs no more trials than the user allowed.
  claim trials_run() <= options.trials
  claim if succeeds {
    if options.missing is none {
      any search.explain_line(lab, _) returned _ { result.is_sound(lab, sample) }
    } else {
      any search.explain_absence(lab, _, _, _) returned _ { result.is_sound(lab, sample) }
    }
  }

  var lab = Lab(options.trials, options.jobs)
  if options.missing is none { return search.explain_line(edit lab, sample) }
  search.explain_absence(edit lab, sample, target, from)
}

// Whether a trial with no lines at all gave the line. The example is then empty, unless it has to
// keep a header. If that's its only line, the trial that showed it to be spare had no lines.
fn needs_no_input(story: Story) -> Bool {
  :appears(demo, minimality) = story else return false
  has_spare_header = minimality is :minimal_except(spare, _) and not spare.is_empty()
  demo.lines.is_empty() or (demo.lines.size == 1 and has_spare_header)
}

// With files, runs start in other folders, where a relative path would lead nowhere.
fn shell_program(typed: Str, sample: Sample) -> Text {
  if not sample.has_files() or not typed.has('/') or typed.starts_with("/") { return typed }
  here = io.real_path(".") catch e { fail CannotRun { reason: "{e}" } }
  "{here}/{typed}"
}

// A reader in another locale may see sort and ranges such as [a-z] act differently.
fn locale() -> Text? {
  settings = [
    ("LC_ALL", Env.get("LC_ALL")),
    ("LC_COLLATE", Env.get("LC_COLLATE")),
    ("LANG", Env.get("LANG")),
  ]
  for (name, value) in settings {
    if value is some(text) and text != "" { return "{name}={text}" }
  }

  none
}

fn report_no_example(rig: Rig, cause: NoExample) -> Ending {
  if cause is :not_in_output | :no_source
      and rig.tap(all_lines(rig.sample.line_count())) is some(stages) {
    for message in advice.stage_errors(stages) { _ = complain(:no_example, message) }
  }

  complain(:no_example, advice.reason(cause))
}

fn complain(ending: Ending, message: Str) -> Ending {
  io.print_error("whyline: {message}")
  ending
}

fn explain_or_complain(options: Options, sample: Sample) -> Ending {
  explain(options, sample) catch e {
    // After a signal, any failure is only a sign of that.
    if tasks.is_canceled() { return complain(:trouble, "interrupted") }
    match e {
      Problem(problem) => complain(:trouble, "can't read the pipeline: {problem.message}")
      NotConfirmed(cause) =>
        complain(:no_example, "when the example was run again, {cause.message}")
      CannotRun(cause) => complain(:trouble, "can't run the pipeline: {cause.reason}")
      NoAnswer(_) => complain(:trouble, "the trials were cut short")
      io.Error(cause) => complain(:trouble, "the output is incomplete: {cause}")
    }
  }
}

// A name has to mean the same in each run's folder, and survive being posted.
fn name_problem(name: Str, is_repeated: Bool) -> Str? {
  if name.has('/') {
    return "has a slash, but has to be a file in the current folder"
  }

  if not spelling.is_printable(system.raw_name_bytes(name)) {
    return "has a character that can't be seen"
  }

  if is_repeated { "is given twice" } else { none }
}

fn read_sample(options: Options) -> Sample {
  // The sample is all of the input, unless there are files and that would have to be typed.
  claim if succeeds {
    (last io.Reader.read_all returned input and result.input().bytes == input)
      or (result.input().bytes.is_empty()
        and result.has_files()
        and options.file is none
        and Terminal.is_terminal(:input) returned true)
  }

  // After it comes all of each named file, in the order given.
  claim if succeeds {
    result.sections.size == options.names.size + 1 and every at in 0..options.names.size {
      file = result.sections[at + 1]
      file.name == options.names[at].text() and any io.read(path, _) returned bytes {
        path == path_of(options.names[at]) and bytes == file.bytes
      }
    }
  }

  // Their first lines are headers with --header, and otherwise no line is.
  claim if succeeds {
    if options.header { result.has_first_lines_as_headers() } else { result.headers.is_empty() }
  }

  var files = List<NamedFile>()
  for done, name in options.names {
    invariant files.size == done and every at in 0..done {
      files[at].name == options.names[at].text() and any io.read(path, _) returned bytes {
        path == path_of(options.names[at]) and bytes == files[at].bytes
      }
    }

    files.push(NamedFile { name: name.text(), bytes: io.read(path_of(name)) })
  }

  // The files may be all that the pipeline reads, so don't wait for someone to type.
  if not files.is_empty() and options.file is none and Terminal.is_terminal(:input) {
    return Sample([], files, has_headers: options.header)
  }

  Sample(io.reader_or_stdin(options.file?.path()).read_all(), files, has_headers: options.header)
}

fn path_of(name: cli.Setting) -> Path { "{name.setting()}" }

fn main() -> u8 {
  // Apart from --help, the codes for a walkthrough only ever come from `explain`.
  claim if result is 0 | 3 | 4 {
    cli.report called or (last explain returned ending and result == ending.code)
  }

  claim before explain(_, sample) { last read_sample returned whole and sample == whole }

  options = cli.read<Options>("whyline") catch e { return cli.report(e) }
  for at, name in options.names {
    is_repeated = options.names[..at].any(earlier => earlier.text() == name.text())
    if name_problem(name.text(), is_repeated) is some(problem) {
      shown = spelling.escaped(system.raw_name_bytes(name.text()))
      return complain(:trouble, "--file \"{shown}\" {problem}").code
    }
  }

  sample = read_sample(options) catch e { return complain(:trouble, "{e}").code }

  // Trials have process groups of their own, so the terminal's Ctrl-C doesn't reach them.
  (ending, received) =
    sockets.until_signal([:int, :term, :hup], 5s, () => explain_or_complain(options, sample))
  if received is some(signal) { Signals.exit_with_signal(signal) }
  ending.code
}
