// The Markdown that the user posts.
import system
import ./confirm { Demo, Story }
import ./example { Minimality }
import ./headers { has_every }
import ./markdown { code_block, inline_code }
import ./pipeline { Pipeline }
import ./recording { Recording }
import ./sample { Sample, first_line_comes_first, is_ascending }
import ./spelling
import ./taps { StageRun }
import ./target { Target }

const escapes_note =
  " What can't be seen is shown as an escape, such as `\\t`, `\\r` or `\\x20` for a space."

const changed_note = " Its output changed from one run to the next, so yours may differ."

// `locale` is the variable that sets the order of text, as in "LANG=C", if there is one.
pub data Subject {
  pipeline: read Pipeline,
  sample: read Sample,
  target: read Target,
  shell: Str,
  locale: Text?,
}

pub fn render(subject: Subject, story: Story) -> Text {
  proved require story.keeps(subject.sample.headers)

  // The page ends with what `what_it_shows` says of this story, then at most a note on escapes, and
  // then the warning exactly if the output changed.
  spec warning = if story.output_changed() { changed_note } else { "" }
  claim result.ends_with("to confirm it.{what_it_shows(subject.sample, story)}{warning}\n")
    or result.ends_with(
      "to confirm it.{what_it_shows(subject.sample, story)}{escapes_note}{warning}\n"
    )

  // Each run that it shows is one of the story's.
  claim before Page.add_demo(page, shown) {
    page.subject.sample == subject.sample and match story {
      :appears(demo, _) | :dropped(demo, _, _) => shown.lines == demo.lines
      :suppressed(alone, together, _) => shown.lines == alone.lines or shown.lines == together.lines
    }
  }

  var page = Page { subject, uses_escapes: not is_plain(subject.target, story) }
  page.add("## Why this line {if story is :appears(_, _) { "came" } else { "didn't come" }} out")
  page.add_lines([subject.target.line])

  match story {
    :appears(demo, _) => {
      page.add(what_produces_it(subject.sample, demo.lines))
      page.add_demo(demo)
    }
    :suppressed(alone, together, _) => {
      sources = Set.of(alone.lines)
      suppressors = together.lines.filter(line => not sources.has(line))
      page.add("### First it comes out")
      page.add(what_produces_it(subject.sample, alone.lines))
      page.add_demo(alone)
      page.add("### Then it's suppressed")
      page.add("Add {cite(subject.sample, suppressors)}, and it's gone:")
      page.add_demo(together)
    }
    :dropped(demo, source, _) => {
      company = if subject.sample.headers.is_empty() {
        "on its own"
      } else {
        "with nothing else but headers"
      }

      page.add("It doesn't come out of {cite(subject.sample, [source])}, even {company}:")
      page.add_demo(demo)
    }
  }

  "{page.paragraphs.join("\n\n")}\n\n---\n\n{page.footnote(story)}\n"
}

fn is_plain(target: Target, story: Story) -> Bool {
  spelling.is_plain(target.line) and match story {
    :appears(demo, _) | :dropped(demo, _, _) => is_plain_demo(demo)
    :suppressed(alone, together, _) => is_plain_demo(alone) and is_plain_demo(together)
  }
}

fn is_plain_demo(demo: Demo) -> Bool {
  demo.stages.all(
    stage => spelling.is_plain(stage.output.kept) and spelling.is_plain(stage.errors.kept)
  )
}

fn what_produces_it(sample: Sample, lines: [Size]) -> Text {
  if lines.is_empty() { return "It comes out with no input at all:" }
  "This is enough to produce it ({cite(sample, lines)}):"
}

// If one block needs escapes, they all use them, so that a backslash means the same in each.
type Page { subject: Subject, uses_escapes: Bool, paragraphs: List<Text> = [] }

fn Page.add(edit self, take paragraph: Text) { @paragraphs.push(paragraph) }

fn Page.add_lines(edit self, lines: [[u8]]) {
  spelled =
    lines.map(line => if @uses_escapes { spelling.escaped(line) } else { line.utf8_lossy() })
  @add(code_block("text", spelled.join("\n")))
}

// Adds a command that repeats the run, and then what each stage wrote.
fn Page.add_demo(edit self, demo: Demo) {
  proved require demo.keeps(@subject.sample.headers)
  claim posted_command.calls.size == 1
  claim before posted_command(sample, _, lines) {
    sample == (old @subject).sample and lines == demo.lines
  }

  @add(code_block("sh", posted_command(@subject.sample, @subject.pipeline, demo.lines)))

  // Nothing shows which stage reads a file, so a stage is only given what comes through its pipe.
  var had_target = @subject.target.is_in(@subject.sample.input().bytes_of(demo.lines))
  for at, stage in demo.stages {
    @add_stage(at + 1, stage, had_target)
    had_target = stage.output.has_target()
  }
}

// With files, it works in a new folder and a subshell, so it leaves the reader's own as they were.
fn posted_command(sample: Sample, pipeline: Pipeline, lines: [Size]) -> Text {
  proved require is_ascending(lines) and has_every(lines, sample.headers)

  // It's made from the bytes that the demo was run on, for the input and for each file.
  claim spelling.printf_command.calls.size == sample.sections.size
  claim every section in sample.sections {
    any spelling.printf_command(bytes) returned _ { bytes == section.joined(lines) }
  }

  // Those begin with the header, wherever there is one.
  claim every section in sample.sections {
    if section.has(section.first) and sample.headers.has(section.first) {
      section.joined(lines).starts_with(section.line(section.first))
    }
  } by {
    if section.has(section.first) { first_line_comes_first(section, lines) }
  }

  run = "{spelling.printf_command(sample.input().bytes_of(lines))} |\n  {as_pasted(pipeline)}"
  if not sample.has_files() { return run }

  var commands: List<Text> = [`dir=$(mktemp -d) && cd "$dir" || exit`]

  // The runs didn't have that variable.
  if pipeline.expands("dir") { commands.push("unset dir") }

  for file in sample.sections[1..] {
    name = file.name else panic("only the input has no name")
    commands.push("{spelling.printf_command(file.bytes_of(lines))} > {spelling.quoted(name)}")
  }

  "(\n{commands.join("\n")}\n{run}\n)"
}

// The pipeline, for a reader to paste after the pipe that brings its input.
fn as_pasted(pipeline: Pipeline) -> Text {
  typed = system.raw_name_bytes(pipeline.text)
  if spelling.can_be_posted(typed)
      and pipeline.can_follow_a_pipe()
      and not pipeline.expands_history() {
    return pipeline.text
  }

  spelling.eval_command(typed)
}

fn Page.add_heading(edit self, number: Int, command: Str) {
  typed = system.raw_name_bytes(command)
  (shown, note): (Text, Str) = if spelling.can_be_posted(typed) {
    (command, "")
  } else {
    (spelling.lines_of(typed).map(line => spelling.escaped(line)).join("\n"), " (with escapes)")
  }

  if shown.has('\n') {
    @add("**Stage {number}**{note}")
    @add(code_block("sh", shown))
  } else {
    @add("**Stage {number}:** {inline_code(shown)}{note}")
  }
}

fn Page.add_stage(edit self, number: Int, stage: StageRun, had_target: Bool) {
  @add_heading(number, stage.command)

  var summary = "It writes {amount(stage.output)}."
  if stage.output.has_target() and not had_target { summary.add(" **The line appears here.**") }
  summary.add(losses(had_target and not stage.output.has_target(), stage.was_cut_off()))
  if odd_ending(stage) is some(sentence) { summary.add(" {sentence}") }
  @add(summary)
  @add_recording(stage.output)

  if stage.errors.line_count() > 0 {
    @add("On standard error, it writes {amount(stage.errors)}.")
    @add_recording(stage.errors)
  }
}

// `lacks_line` means that the stage was given the line and didn't write it. If it was cut off, it
// might yet have done so.
table losses(lacks_line: Bool, was_cut_off: Bool) -> Str {
  true  | false => " **The line is lost here.**"
  true  | true  => " **The next stage stops reading before this one has written the line.**"
  false | true  => " The next stage stops reading early."
  false | false => ""
}

fn Page.add_recording(edit self, recording: Recording) {
  if not recording.kept.is_empty() { @add_lines(spelling.lines_of(recording.kept)) }
}

fn amount(recording: Recording) -> Text {
  claim result.ends_with(", of which only the start is shown")
    == (recording.kept != recording.watcher.stream)

  if recording.line_count() == 0 { return "nothing" }
  lines = recording.line_count().with_noun("line", "lines")
  if not recording.is_whole() { return "{lines}, of which only the start is shown" }
  if recording.kept.ends_with("\n") { lines } else { "{lines}, with no newline at the end" }
}

// Returns none for a success, and for the SIGPIPE that's usual in a stage that's cut off.
fn odd_ending(stage: StageRun) -> Text? {
  if stage.has_broken_pipe() { return none }
  match stage.status {
    :exited(0) => none
    :exited(code) => "It exits with status {code}."
    :killed(signal) => "It's killed by signal {signal}."
  }
}

fn Page.footnote(self, story: Story) -> Text {
  locale = if @subject.locale is some(setting) { " with {inline_code(setting)}" } else { "" }
  note = if @uses_escapes { escapes_note } else { "" }
  warning = if story.output_changed() { changed_note } else { "" }
  "This example was run in {inline_code(@subject.shell)}{locale} to confirm it.{what_it_shows(@subject.sample, story)}{note}{warning}"
}

// The sentences on how much the example shows, each with a space before it.
fn what_it_shows(sample: Sample, story: Story) -> Text {
  // It says that every line is needed exactly if the search showed that, and otherwise says why
  // not.
  claim match story {
    :dropped(_, _, some(at)) => result
      == " It only follows that one line. With the whole input, the line is lost at stage {at + 1}."
    :dropped(_, _, none) =>
      result == " It only follows that one line. The whole input may lose it elsewhere."
    :appears(demo, minimality) | :suppressed(_, demo, minimality) => match minimality {
      :minimal => if demo.lines.is_empty() {
        result == ""
      } else {
        result.starts_with(" Removing any one input line ")
      }
      :out_of_trials =>
        result == " The trial budget ran out, so there may be lines that it doesn't need."
      :minimal_except(spare, lines) => {
        kept = " Headers are always kept, but it still works without {cite_each(sample, spare)}."
        doubt = " It may not need {cite(sample, lines)}, whose removal made a trial time out or get killed."
        told =
          "{if spare.is_empty() { "" } else { kept }}{if lines.is_empty() { "" } else { doubt }}"
        result == told or result.starts_with("{told} Removing any other line ")
      }
    }
  }

  match story {
    :appears(demo, minimality) => remark(sample, minimality, demo.lines.size, "loses the effect")
    :suppressed(_, together, minimality) => remark(
      sample,
      minimality,
      together.lines.size,
      "from both runs loses the difference between them",
    )
    :dropped(_, _, lost_at) => " It only follows that one line. {whole_input_remark(lost_at)}"
  }
}

fn whole_input_remark(lost_at: Size?) -> Text {
  at = lost_at else return "The whole input may lose it elsewhere."
  "With the whole input, the line is lost at stage {at + 1}."
}

// `loss` says what comes of removing a line that's needed.
fn remark(sample: Sample, minimality: Minimality, line_count: Size, loss: Str) -> Text {
  match minimality {
    :minimal if line_count == 0 => ""
    :minimal => " Removing any one input line {loss}."
    :out_of_trials => " The trial budget ran out, so there may be lines that it doesn't need."
    :minimal_except(spare, undecided) => {
      others = of_others(line_count - spare.size - undecided.size, loss)
      "{of_spare_headers(sample, spare)}{of_undecided(sample, undecided)}{others}"
    }
  }
}

fn of_spare_headers(sample: Sample, headers: [Size]) -> Text {
  if headers.is_empty() { return "" }
  " Headers are always kept, but it still works without {cite_each(sample, headers)}."
}

fn of_undecided(sample: Sample, lines: [Size]) -> Text {
  if lines.is_empty() { return "" }
  " It may not need {cite(sample, lines)}, whose removal made a trial time out or get killed."
}

fn of_others(count: Int, loss: Str) -> Text {
  if count == 0 { "" } else { " Removing any other line {loss}." }
}

// Each was removed on its own, so this mustn't suggest that they can all go at once.
fn cite_each(sample: Sample, lines: [Size]) -> Text {
  lines.map(line => cite(sample, [line])).join(", or without ")
}

// Says where these lines are, as in "lines 3, 7 of the input; line 2 of `users`".
fn cite(sample: Sample, lines: [Size]) -> Text {
  var places = List<Text>()
  for section in sample.sections {
    own = lines.filter(line => section.has(line)).map(line => Size(line - section.first))
    place = if section.name is some(name) { inline_code(name) } else { "the input" }
    if not own.is_empty() { places.push("{line_numbers(own)} of {place}") }
  }

  places.join("; ")
}

// Counts from 1, as in "lines 1-3, 7".
fn line_numbers(lines: [Size]) -> Text {
  var runs = List<Text>(), first = 0
  for at, line in lines {
    if lines.get(at + 1) == line + 1 { continue }
    runs.push(if at == first { "{line + 1}" } else { "{lines[first] + 1}-{line + 1}" })
    first = at + 1
  }

  "{if lines.size == 1 { "line" } else { "lines" }} {runs.join(", ")}"
}
