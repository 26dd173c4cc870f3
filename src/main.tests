// These tests run the real main on a simulated machine, whose shell only plays a script. The
// scripts in test/ use real pipelines.
import exec { Script, ScriptStep }
import server/scenarios { CommandResult, run_command, start_command, write_file }

fn with_tool(scene: fn()) {
  scenarios.run(main, autostart: false, files: [("in", "a\nb\n")], scene)
}

fn complaint(exit_code: Int, message: Str) -> CommandResult {
  CommandResult { exit_code, stderr: "whyline: {message}\n" }
}

test "a line that isn't in the output has no example" with scenarios {
  with_tool(() => {
    Exec.register_once("sh", Script {}, ["-n"])
    Exec.register("sh", Script { steps: [:read_to_end, :stdout("  x\n")] })
    expect run_command("--line x cat in") == complaint(
      1,
      "that line isn't in the pipeline's output (if it's padded, as by uniq -c, try --trim)",
    )
    Exec.register_once("sh", Script {}, ["-n"])
    expect run_command("--trim --line x cat in").exit_code == 0
  })
}

test "a line that's printed before a timeout isn't evidence" with scenarios {
  with_tool(() => {
    Exec.register_once("sh", Script {}, ["-n"])
    Exec.register("sh", Script { steps: [:stdout("x\n"), :sleep(1h)] })
    expect run_command("--line x cat in")
      == complaint(1, "the pipeline timed out on the whole input (try a longer --timeout)")
  })
}

type LastRun = as_written | with_taps

test "an example isn't printed unless both of its last runs confirm it" with scenarios {
  with_tool(() => {
    Exec.register_once("sh", Script {}, ["-n"])

    // On empty input, the search is a single trial.
    good_runs = if each(LastRun.all) is :as_written { 1 } else { 2 }
    for _ in 0..good_runs { Exec.register_once("sh", Script { steps: [:stdout("x\n")] }) }

    hangs = each(true, false)
    Exec.register("sh", Script { steps: if hangs { [:stdout("x\n"), :sleep(1h)] } else { [] } })
    cause: NotConfirmed = if hangs { :no_answer } else { :different }
    expect run_command("--line x cat")
      == complaint(1, "when the example was run again, {cause.message}")
  })
}

test "a wrong command line or a missing file runs nothing" with scenarios {
  with_tool(() => {
    expect run_command("--line x cat nowhere")
      == complaint(2, "\"nowhere\": no such file or folder")
    expect run_command("--line x 'cat |' in")
      == complaint(2, "can't read the pipeline: one of its stages is empty")
    expect run_command("--missing x --from 3 cat in") == complaint(2, "the input has no line 3")
    expect run_command("--line 'x\ny' cat in")
      == complaint(2, "the line to explain can't contain a newline")
    for options in [
      "", "-l x -m x", "-l x --from 1", "-m x --from 0", "-l x --trials 0", "-l x --jobs 0",
      "-l x --timeout 0s",
    ] {
      expect run_command("{options} cat in").exit_code == 2
    }

    expect Exec.calls.is_empty()
  })
}

const changed_note = " Its output changed from one run to the next, so yours may differ."

// `search` is what each trial of the search prints, and `demos` how each shown run's output starts.
table Kind   | options: Str                      | search: [Str] | demos: [Str]   | code: Int {
  appears    | "--line x --trials 1"             | ["x\n"]       | ["x\n"]        | 3
  suppressed | "--missing x --from 1 --trials 2" | ["", "x\n"]   | ["x\n", "a\n"] | 3
  dropped    | "--missing x --from 1"            | ["", ""]      | ["a\n"]        | 4
}

type Piece = letter | space | tab | newline | long
type Pieces = List<Piece> where it.size <= 6

fn Piece.text(self) -> Text {
  match self {
    :letter => "a"
    :space => " "
    :tab => "\t"
    :newline => "\n"
    :long => "b".repeat(1500)
  }
}

// How the second of two runs differs from the first.
type Change = nothing | reversed | one_less | one_more(Piece)

fn Change.apply(self, pieces: [Piece]) -> List<Piece> {
  match self {
    :nothing => pieces
    :reversed => pieces.reversed()
    :one_less => pieces.first_items(max(pieces.size - 1, 0))
    :one_more(piece) => pieces + [piece]
  }
}

fn printing(pieces: [Text], errors: Str = "") -> Script {
  Script { steps: pieces.map(piece => ScriptStep.stdout(piece)) + [ScriptStep.stderr(errors)] }
}

test "a walkthrough says that the output changed exactly if two runs of the same lines differed" (
  kind: Kind,
  outputs: [(Pieces, Change); 2],
) with scenarios {
  with_tool(() => {
    Exec.register_once("sh", Script {}, ["-n"])
    for output in kind.search { Exec.register_once("sh", printing([output])) }

    // The same bytes arrive in other pieces, and with other errors.
    var has_changed = false
    for at, start in kind.demos {
      (pieces, change) = outputs[at]
      first = pieces.map(piece => piece.text())
      second = change.apply(pieces).map(piece => piece.text()).join("")
      Exec.register_once("sh", printing([copy start] + first))
      Exec.register_once("sh", printing([start + second], errors: "oops\n"))
      if first.join("") != second { has_changed = true }
    }

    if kind is :dropped {
      Exec.register_once("sh", printing(["the whole input's output\n"]))
    }

    result = run_command("{kind.options} --show 1 cat in")
    expect result.exit_code == kind.code
    expect result.stdout.count(changed_note) == if has_changed { 1 } else { 0 }
    expect result.stdout.ends_with("{changed_note}\n") == has_changed

    // That's the check of its syntax, the search, and no more runs than it takes to confirm.
    expect Exec.calls.size
      == 1 + kind.search.size + 2 * kind.demos.size + if kind is :dropped { 1 } else { 0 }
  })
}

test "a name that's wrong or can't be read runs nothing" with scenarios {
  with_tool(() => {
    expect run_command("--file ./in --line x cat")
      == complaint(2, "--file \"./in\" has a slash, but has to be a file in the current folder")
    expect run_command("--file in --file other --file in --line x cat")
      == complaint(2, "--file \"in\" is given twice")
    expect run_command("--file in --file nowhere --line x cat")
      == complaint(2, "\"nowhere\": no such file or folder")
    for (name, shown) in [("a\tb", `a\tb`), ("a\nb", `a\x0ab`), ("a\u{a0}", `a\xc2\xa0`)] {
      write_file(name, "x\n")
      expect run_command("--file '{name}' --line x cat")
        == complaint(2, "--file \"{shown}\" has a character that can't be seen")
    }

    for name in ["''", ".", ".."] {
      expect run_command("--file {name} --line x cat").exit_code == 2
    }

    expect Exec.calls.is_empty()
  })
}

test "--from has to name a line of the input or of a named file" with scenarios {
  with_tool(() => {
    for (from, message) in [
      ("1", "the input has no line 1"),
      ("in:3", "\"in\" has no line 3"),
      ("in:0", "--from must be at least 1 (see --help)"),
      ("in", "--from has to be an integer, or NAME:N (see --help)"),
      ("out:1", "--from names \"out\", but no --file does"),
    ] {
      expect run_command("--file in --missing x --from {from} cat") == complaint(2, message)
    }

    expect Exec.calls.is_empty()
  })
}

test "with files, a terminal is only read if it's asked for" with scenarios {
  with_tool(() => {
    Exec.register("sh", Script { steps: [:stdout("x\n")] })
    (options, exit_code): (Str, Int?) =
      each(("--file in cat", 0), ("--file in cat -", none), ("cat", none))
    expect start_command("--line x {options}", has_terminal: true).wait_for_exit(1m) == exit_code
  })
}
