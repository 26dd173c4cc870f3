// The command line, and every check of it that doesn't need the shell.
import cli
import system
import ./lab { Jobs }
import ./pipeline { Pipeline }
import ./place { Place }
import ./sample { Sample }
import ./spelling
import ./target { Target }

// Explains one output line of a shell pipeline, by rerunning the pipeline on fewer and fewer lines
// of FILE, or of standard input, and of any files that --file names. It runs many times, so give it
// only commands that you trust.
pub data Options {
  pipeline: Text,
  file: cli.FileOrDash?,
  names: List<cli.Setting>,  // a file in this folder that the pipeline reads, to shrink and post
  header: Bool,  // the input and each named file begin with a header, which every example keeps
  line: cli.AnyText?,  // explain why this line came out
  missing: cli.AnyText?,  // explain why this line didn't
  from: Place?,  // with --missing, the line of the input or of a file that should have produced it
  trim: Bool,  // ignore spaces, tabs and CRs at the ends of that line
  trials: Count = 2000,  // the most trials that the search may run
  timeout: TimeLimit = 10s,  // the time limit for each trial
  jobs: Jobs = 4,  // how many trials to run at once
  show: Count = 40,  // the most lines to show from each pipe
  shell: Text = "sh",  // the shell that runs the pipeline
}
  where (line is none) != (missing is none), "give either --line or --missing",
    from is none or missing is not none, "--from only goes with --missing",
    (from?.number else 1) >= 1, "--from must be at least 1"

pub type Count = Int where 1 <= it
pub type TimeLimit = Duration where it > 0s, "has to be more than 0s"

pub Options is cli.Cli {
  pipeline as "PIPELINE",
  file as "FILE",
  names as "--file NAME",
  line as "-l --line LINE",
  missing as "-m --missing LINE",
  from as "--from [NAME:]N",
  jobs as "-j --jobs",
  shell as "--shell PROGRAM"
}

pub data BadArgument { message: Text }

// This comes before any file is read.
pub fn Options.check_names(self) {
  for at, name in @names {
    is_repeated = @names[..at].any(earlier => earlier.text() == name.text())
    if name_problem(name.text(), is_repeated) is some(problem) {
      shown = spelling.escaped(system.raw_name_bytes(name.text()))
      fail BadArgument { message: "--file \"{shown}\" {problem}" }
    }
  }
}

// A name has to mean the same in each run's folder, and survive being posted.
fn name_problem(name: Str, is_repeated: Bool) -> Str? {
  if name.has('/') {
    return "has a slash, but has to be a file in the current folder"
  }

  if not spelling.is_printable(system.raw_name_bytes(name)) {
    return "has a character that can't be seen"
  }

  if is_repeated { "is given twice" } else { none }
}

// What the user asked. `from` is the position in the sample of the line that --from names.
pub data Question { pipeline: Pipeline, target: Target, from: Size? }

pub fn Options.question(self, sample: Sample) -> Question {
  pipeline = Pipeline.parse(@pipeline) catch e {
    fail BadArgument { message: "can't read the pipeline: {e.message}" }
  }

  line = @line else @missing else panic("Options has one of the two")
  if line.text().has('\n') {
    fail BadArgument { message: "the line to explain can't contain a newline" }
  }

  from = @from.map(place => place.position_in(sample)) catch e {
    fail BadArgument { message: e.message }
  }

  target = Target(system.raw_name_bytes(line.text()), ignores_padding: @trim)
  Question { pipeline, target, from }
}
