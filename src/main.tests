// These tests run the real main on a simulated machine, whose shell only plays a script. The
// scripts in test/ use real pipelines.
import exec { Script }
import server/scenarios { CommandResult, run_command }

fn with_tool(scene: fn()) {
  scenarios.run(main, autostart: false, files: [("in", "a\nb\n")], scene)
}

fn complaint(exit_code: Int, message: Str) -> CommandResult {
  CommandResult { exit_code, stderr: "whyline: {message}\n" }
}

test "a line that isn't in the output has no example" with scenarios {
  with_tool(() => {
    Exec.register_once("sh", Script {}, ["-n"])
    Exec.register("sh", Script { steps: [:read_to_end, :stdout("  x\n")] })
    expect run_command("--line x cat in") == complaint(
      1,
      "that line isn't in the pipeline's output (if it's padded, as by uniq -c, try --trim)",
    )
    Exec.register_once("sh", Script {}, ["-n"])
    expect run_command("--trim --line x cat in").exit_code == 0
  })
}

test "a line that's printed before a timeout isn't evidence" with scenarios {
  with_tool(() => {
    Exec.register_once("sh", Script {}, ["-n"])
    Exec.register("sh", Script { steps: [:stdout("x\n"), :sleep(1h)] })
    expect run_command("--line x cat in")
      == complaint(1, "the pipeline timed out on the whole input (try a longer --timeout)")
  })
}

type LastRun = as_written | with_taps

test "an example isn't printed unless both of its last runs confirm it" with scenarios {
  with_tool(() => {
    Exec.register_once("sh", Script {}, ["-n"])

    // On empty input, the search is a single trial.
    good_runs = if each(LastRun.all) is :as_written { 1 } else { 2 }
    for _ in 0..good_runs { Exec.register_once("sh", Script { steps: [:stdout("x\n")] }) }

    hangs = each(true, false)
    Exec.register("sh", Script { steps: if hangs { [:stdout("x\n"), :sleep(1h)] } else { [] } })
    cause: NotConfirmed = if hangs { :no_answer } else { :different }
    expect run_command("--line x cat")
      == complaint(1, "when the example was run again, {cause.message}")
  })
}

test "a wrong command line or a missing file runs nothing" with scenarios {
  with_tool(() => {
    expect run_command("--line x cat nowhere")
      == complaint(2, "\"nowhere\": no such file or folder")
    expect run_command("--line x 'cat |' in")
      == complaint(2, "can't read the pipeline: one of its stages is empty")
    expect run_command("--missing x --from 3 cat in") == complaint(2, "the input has no line 3")
    expect run_command("--line 'x\ny' cat in")
      == complaint(2, "the line to explain can't contain a newline")
    for options in [
      "", "-l x -m x", "-l x --from 1", "-m x --from 0", "-l x --trials 0", "-l x --jobs 0",
      "-l x --timeout 0s",
    ] {
      expect run_command("{options} cat in").exit_code == 2
    }

    expect Exec.calls.is_empty()
  })
}
