// The Markdown that the user posts.
import unix
import ./markdown { code_block, inline_code }
import ./pipeline { Pipeline }
import ./recording { Recording }
import ./sample { Sample }
import ./shrink { Example, Minimality }
import ./spelling
import ./taps { StageRun }
import ./target { Target }

// `locale` is the variable that sets the order of text, as in "LANG=C", if there is one.
pub data Subject {
  pipeline: read Pipeline,
  sample: read Sample,
  target: read Target,
  shell: Str,
  locale: Text?,
}

pub fn render(subject: Subject, example: Example, stages: [StageRun]) -> Text {
  streams = stages.flat_map(stage => [stage.output.kept[..], stage.errors.kept[..]])
  is_plain =
    spelling.is_plain(subject.target.line) and streams.all(bytes => spelling.is_plain(bytes))
  var page = Page { subject, uses_escapes: not is_plain }

  page.add("## Why this line came out")
  page.add_lines([subject.target.line])
  page.add(
    if example.lines.is_empty() {
      "It comes out with no input at all. (Does the first stage read its standard input?)"
    } else {
      "This is enough to produce it ({line_numbers(example.lines)} of the input):"
    }
  )
  page.add_run(example.lines, stages)

  page.add("---")
  page.add(page.footnote(example.minimality, example.lines.size))
  page.paragraphs.join("\n\n") + "\n"
}

// If one block needs escapes, they all use them, so that a backslash means the same in each.
type Page { subject: Subject, uses_escapes: Bool, paragraphs: List<Text> = [] }

fn Page.add(edit self, take paragraph: Text) { @paragraphs.push(paragraph) }

fn Page.add_lines(edit self, lines: [[u8]]) {
  spelled =
    lines.map(line => if @uses_escapes { spelling.escaped(line) } else { line.utf8_lossy() })
  @add(code_block("text", spelled.join("\n")))
}

// Adds a command that repeats the run, and then what each stage wrote.
fn Page.add_run(edit self, lines: [Size], stages: [StageRun]) {
  input = @subject.sample.input_of(lines)
  @add(code_block("sh", "{spelling.printf_command(input)} |\n  {@subject.pipeline.text}"))

  var had_target = @subject.target.is_in(input)
  for at, stage in stages {
    @add_stage(at + 1, stage, had_target)
    had_target = stage.output.has_target()
  }
}

fn Page.add_stage(edit self, number: Int, stage: StageRun, had_target: Bool) {
  if stage.command.has('\n') {
    @add("**Stage {number}**")
    @add(code_block("sh", stage.command))
  } else {
    @add("**Stage {number}:** {inline_code(stage.command)}")
  }

  var summary = "It writes {amount(stage.output)}."
  if stage.output.has_target() and not had_target { summary.add(" **The line appears here.**") }
  if had_target and not stage.output.has_target() { summary.add(" **The line is lost here.**") }
  if stage.was_cut_off { summary.add(" The next stage stops reading early.") }
  if odd_ending(stage) is some(sentence) { summary.add(" {sentence}") }
  @add(summary)
  @add_recording(stage.output)

  if stage.errors.line_count() > 0 {
    @add("On standard error, it writes {amount(stage.errors)}.")
    @add_recording(stage.errors)
  }
}

fn Page.add_recording(edit self, recording: Recording) {
  if not recording.kept.is_empty() { @add_lines(spelling.lines_of(recording.kept)) }
}

fn amount(recording: Recording) -> Text {
  if recording.line_count() == 0 { return "nothing" }
  lines = recording.line_count().with_noun("line", "lines")
  if not recording.is_whole() { return "{lines}, of which only the start is shown" }
  if recording.kept.ends_with("\n") { lines } else { "{lines}, with no newline at the end" }
}

// Returns none for a success, and for the SIGPIPE that's usual in a stage that's cut off.
fn odd_ending(stage: StageRun) -> Text? {
  sigpipe = unix.SignalKind.pipe.number
  match stage.status {
    :exited(0) => none
    :killed(signal) if stage.was_cut_off and signal == sigpipe => none
    // This is how a shell reports that for a command of its own.
    :exited(code) if stage.was_cut_off and code == 128 + sigpipe => none
    :exited(code) => "It exits with status {code}."
    :killed(signal) => "It's killed by signal {signal}."
  }
}

fn Page.footnote(self, minimality: Minimality, line_count: Size) -> Text {
  locale = if @subject.locale is some(setting) { " with {inline_code(setting)}" } else { "" }
  var text = "This example was run in {inline_code(@subject.shell)}{locale} to confirm the effect."
  match minimality {
    :minimal => if line_count > 0 { text.add(" Removing any one input line loses it.") }
    :out_of_trials =>
      text.add(" The trial budget ran out, so there may be lines that it doesn't need.")
    :undecided(lines) => text.add(
      " It may not need {line_numbers(lines)} of the input, whose removal made a trial time out or get"
        + " killed. Removing any other line loses the effect."
    )
  }

  if @uses_escapes {
    text.add(
      " What can't be seen is shown as an escape, such as `\\t`, `\\r` or `\\x20` for a space."
    )
  }

  text
}

// Counts from 1, as in "lines 1-3, 7".
fn line_numbers(lines: [Size]) -> Text {
  var runs = List<Text>(), first = 0
  for at, line in lines {
    if lines.get(at + 1) == line + 1 { continue }
    runs.push(if at == first { "{line + 1}" } else { "{lines[first] + 1}-{line + 1}" })
    first = at + 1
  }

  "{if lines.size == 1 { "line" } else { "lines" }} {runs.join(", ")}"
}
