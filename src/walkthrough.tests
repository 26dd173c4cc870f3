import system
import ./sample { NamedFile, all_lines }
import ./launch { Status }

fn recorded(text: [u8]) -> Recording {
  var recording = Recording(Target("x"), max_lines: 2)
  recording.add(text)
  recording
}

fn stage(command: Str, output: Str, errors: Str = "", status: Status = :exited(0)) -> StageRun {
  StageRun { command, output: recorded(output), errors: recorded(errors), status }
}

fn page(story: Story) -> Text {
  pipeline = Pipeline.parse("sort | join")
  sample = Sample("a\nb\nc\nx\n".bytes)
  target = Target("x")
  render(Subject { pipeline, sample, target, shell: "sh", locale: "LANG=C" }, story)
}

fn appears(lines: [Size], stages: [StageRun], minimality: Minimality = :minimal) -> Story {
  :appears(Demo { lines, stages }, minimality)
}

test "a whole walkthrough" {
  stages = [stage("sort", "a\nc\n"), stage("join", "x", errors: "oops\n", status: :exited(2))]
  expect page(appears([0, 2], stages)) == """
    ## Why this line came out

    ```text
    x
    ```

    This is enough to produce it (lines 1, 3 of the input):

    ```sh
    printf '%s\\n' \\
      'a' \\
      'c' |
      sort | join
    ```

    **Stage 1:** `sort`

    It writes 2 lines.

    ```text
    a
    c
    ```

    **Stage 2:** `join`

    It writes 1 line, with no newline at the end. **The line appears here.** It exits with status 2.

    ```text
    x
    ```

    On standard error, it writes 1 line.

    ```text
    oops
    ```

    ---

    This example was run in `sh` with `LANG=C` to confirm it. Removing any one input line loses the effect.

    """
}

test "only a minimal example is called minimal" {
  stages = [stage("cat", "x\n")]
  out_of_trials = page(appears([0], stages, :out_of_trials))
  undecided = page(appears([0, 1], stages, :minimal_except([], [1])))
  expect out_of_trials.contains("budget ran out") and undecided.contains("may not need line 2 of")
  expect not (out_of_trials + undecided).contains("any one")
}

test "a line in doubt is never said to be needed" {
  stages = [stage("cat", "x\n")]
  expect page(appears([0, 1], stages, :minimal_except([], [1])))
    .ends_with("time out or get killed. Removing any other line loses the effect.\n")
  expect page(appears([0, 1], stages, :minimal_except([], [0, 1]))).ends_with(
    "It may not need lines 1-2 of the input, whose removal made a trial time out or get killed.\n"
  )
}

test "if one block needs escapes, they all get them" {
  text = page(appears([0], [stage("one", "a\\b\n"), stage("two", "x\na\tb\n")]))
  expect text.contains(`a\\b`) and text.contains(`a\tb`) and text.contains("shown as an escape")
}

test "only a stage that needs escapes is shown with them, and says so" {
  text = page(appears([0], [stage(`cut -d'\t'`, "a\n"), stage("cut -d'\t'", "x\n")]))
  expect text.contains("**Stage 1:** `cut -d'\\t'`\n")
  expect text.contains("**Stage 2:** `cut -d'\\t'` (with escapes)\n")
}

test "whatever bytes it's about, a walkthrough has none that a forum would change" (
  word: List<u8>,
  line: List<u8>,
) {
  command = "grep '{system.decode_file_name(word).replace("'", "")}'"
  pipeline = Pipeline.parse(command)
  sample = Sample(concat([line, "\n"]))
  target = Target(line.cut('\n').0)
  var output = Recording(target, max_lines: 2)
  output.add(sample.input().bytes)
  stages = [StageRun { command, output, errors: output, status: :exited(0) }]

  subject = Subject { pipeline, sample, target, shell: "sh", locale: none }
  text = render(subject, appears([0], stages))
  expect text.chars.all(char => char == '\n' or not char.is_unsafe_to_print())
}

test "a stage that's cut off, and too long to show" {
  endless = StageRun { ..stage("yes", "y\ny\ny\n", status: :killed(13)), flow: :cut_off }
  expect page(appears([0], [endless, stage("head", "x\n")]))
    .contains("3 lines, of which only the start is shown. The next stage stops reading early.")
}

test "a stage that's cut off before it gets to the line isn't said to lose it" {
  stopped = StageRun { ..stage("cat", "a\nb\n", status: :killed(13)), flow: :cut_off }
  text = page(:dropped(Demo { lines: [3], stages: [stopped, stage("head", "a\n")] }, 3, none))
  expect not text.contains("lost here")
  expect text.contains("**The next stage stops reading before this one has written the line.**")
}

test "a suppressed line is shown coming out, and then being lost" {
  alone = Demo { lines: [3], stages: [stage("sort", "x\n"), stage("join", "x\n")] }
  together = Demo { lines: [0, 1, 3], stages: [stage("sort", "a\nb\nx\n"), stage("join", "")] }
  (first, some(second)) = page(:suppressed(alone, together, :minimal))
      .cut_text("Then it's suppressed")
    else panic("it has two parts")
  expect first.contains("(line 4 of the input)") and not first.contains("lost here")
  expect second.contains("Add lines 1-2 of the input, and it's gone")
  expect second.contains("`join`\n\nIt writes nothing. **The line is lost here.**")
}

expect line_numbers([4]) == "line 5" and line_numbers([0, 1, 2, 6, 8, 9]) == "lines 1-3, 7, 9-10"

// Each run that a walkthrough can show.
type Run = appears | dropped | alone | together
type Stream = output | errors

// A walkthrough in which one stream of one stage has `text`, and every other has the line `\`.
fn page_with(text: [u8], run: Run, stage_at: Size, stream: Stream) -> Text {
  plain = Demo { lines: [0], stages: List.filled(3, stage("cat", "\\\n", errors: "\\\n")) }
  var odd = plain
  match stream {
    :output => odd.stages[stage_at].output = recorded(text)
    :errors => odd.stages[stage_at].errors = recorded(text)
  }

  page(match run {
    :appears => :appears(odd, :minimal)
    :dropped => :dropped(odd, 0, none)
    :alone => :suppressed(odd, Demo { ..plain, lines: [0, 1] }, :minimal)
    :together => :suppressed(plain, Demo { ..odd, lines: [0, 1] }, :minimal)
  })
}

test "a stream is said to be cut short exactly if it isn't all shown" {
  // There's room for 2 lines and 2,048 bytes.
  long = "a".repeat(2047)
  (text, summary, shown): (Text, Str, Text) = each(
    ("a", "1 line, with no newline at the end", "a"),
    ("a\nb\n", "2 lines", "a\nb"),
    ("a\nb", "2 lines, with no newline at the end", "a\nb"),
    ("a\nb\n\n", "3 lines, of which only the start is shown", "a\nb"),
    ("a\nb\nc", "3 lines, of which only the start is shown", "a\nb"),
    ("{long}\n", "1 line", long),
    ("{long}b", "1 line, with no newline at the end", "{long}b"),
    ("{long}b\n", "1 line, of which only the start is shown", "{long}b"),
    ("{long}bc", "1 line, of which only the start is shown", "{long}b"),
    ("{long}\nb\n", "2 lines, of which only the start is shown", long),
  )
  written = page_with(text, each(Run.all), each(0..3), each(Stream.all))
  expect written.contains("writes {summary}.\n\n```text\n{shown}\n```")
  expect written.count("only the start") == summary.count("only the start")
}

test "what can't be seen is escaped wherever it's shown, and then so is every other block" {
  (text, shown): (List<u8>, Str) = each(
    (concat(["a\tb\n"]), `a\tb`),
    (concat(["a\nb\r"]), "a\nb\\r"),
    (concat(["a \nb\n"]), "a\\x20\nb"),
    (concat(["a", [0xff], "\n"]), `a\xff`),
  )
  written = page_with(text, each(Run.all), each(0..3), each(Stream.all))
  expect written.contains("```text\n{shown}\n```") and written.ends_with("{escapes_note}\n")
  expect written.contains("\n\\\\\n") and not written.contains("\n\\\n")
}

test "so is the line itself, even if no stage writes it" {
  pipeline = Pipeline.parse("true")
  sample = Sample("a\n".bytes)
  target = Target("a\tb")
  subject = Subject { pipeline, sample, target, shell: "sh", locale: none }
  written = render(subject, :dropped(Demo { lines: [0], stages: [stage("true", "")] }, 0, none))
  expect written.contains("```text\na\\tb\n```")
  expect written.ends_with("The whole input may lose it elsewhere.{escapes_note}\n")
}

test "nothing is escaped if all that's shown can be seen" {
  // The third line isn't shown.
  written = page_with("a b\nc\n\t\n", each(Run.all), each(0..3), each(Stream.all))
  expect written.contains("\n\\\n") and not written.contains(escapes_note)
}

// Lines 0 and 1 are the input's, 2 to 4 are in the first file, and 5 is in the last.
fn page_with_files(story: Story, command: Str = "cat") -> Text {
  pipeline = Pipeline.parse(command)
  sample = Sample("a\nb\n".bytes, [
    NamedFile { name: "it's", bytes: "c\nx\nd".bytes },
    NamedFile { name: "empty", bytes: [] },
    NamedFile { name: "a `b`", bytes: "e\n".bytes },
  ])
  target = Target("x")
  render(Subject { pipeline, sample, target, shell: "sh", locale: none }, story)
}

test "the posted command writes every file, each spelled in its own way" {
  expect page_with_files(appears([1, 4, 5], [stage("cat", "x\n")])).contains("""
    ```sh
    (
    dir=$(mktemp -d) && cd "$dir" || exit
    printf '%b' \\
      'd' > 'it'\\''s'
    printf '' > 'empty'
    printf '%s\\n' \\
      'e' > 'a `b`'
    printf '%s\\n' \\
      'b' |
      cat
    )
    ```
    """)
}

test "the posted command's variable doesn't reach the pipeline" {
  expect page_with_files(appears([], [stage("echo", "x\n")]), "echo x$dir")
    .contains("|| exit\nunset dir\n")
}

test "lines are numbered within the input and each file, wherever they're named" {
  writes = [stage("cat", "x\n")]
  expect page_with_files(appears(all_lines(6), writes))
    .contains("it (lines 1-2 of the input; lines 1-3 of `it's`; line 1 of `` a `b` ``):")
  expect page_with_files(appears([1, 2, 4], writes, :minimal_except([], [1, 4])))
    .contains("It may not need line 2 of the input; line 3 of `it's`, whose removal")

  alone = Demo { lines: [3], stages: writes }
  together = Demo { lines: [0, 3, 5], stages: [stage("cat", "")] }
  suppressed = page_with_files(:suppressed(alone, together, :minimal))
  expect suppressed.contains("it (line 2 of `it's`):")
  expect suppressed.contains("Add line 1 of the input; line 1 of `` a `b` ``, and it's gone:")
  expect page_with_files(:dropped(Demo { ..together, lines: [3] }, 3, none))
    .contains("It doesn't come out of line 2 of `it's`, even on its own:")
}

test "a header that isn't needed is named, and never said to be needed" {
  writes = [stage("cat", "x\n")]
  kept = "to confirm it. Headers are always kept, but it still works without line 1 of the input"
  doubt = "It may not need line 2 of `it's`, whose removal made a trial time out or get killed."
  others = "Removing any other line loses the effect."
  (lines, minimality, ending): (List<Size>, Minimality, Text) = each(
    ([0], :minimal_except([0], []), "{kept}."),
    ([0, 1], :minimal_except([0], []), "{kept}. {others}"),
    ([0, 2, 5], :minimal_except([0, 2], []), "{kept}, or without line 1 of `it's`. {others}"),
    ([0, 3], :minimal_except([0], [3]), "{kept}. {doubt}"),
    ([0, 2, 3], :minimal_except([0], [3]), "{kept}. {doubt} {others}"),
  )
  expect page_with_files(appears(lines, writes, minimality)).ends_with("{ending}\n")
}

test "a stage isn't given a line that's only in a file" {
  expect page_with_files(appears([3], [stage("cat", "x\n")])).contains("appears here")
  expect not page_with_files(:dropped(Demo { lines: [3], stages: [stage("cat", "")] }, 3, none))
    .contains("lost here")
}
