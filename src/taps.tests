import exec { FakeExec, FakeStreams, Script, Scripts }
import ./target { Target }

with Exec, Scripts = FakeExec.new(), Net = FakeStreams.new()

fn run_two_stages() -> List<StageRun>? {
  run(
    Shell { program: "sh", timeout: 10s },
    none,
    ["first", "second"],
    "in\n",
    Recording(Target("x"), 9),
  )
}

test "each stage gets what the one before it wrote, and every stream is recorded" {
  Exec.register("sh", Script { steps: [:read_to_end, :stdout("a\n"), :stdout("b\n")] }, ["first"])
  second = Script { code: 3, steps: [:read_to_end, :stderr("oops\n"), :stdout("x\n")] }
  Exec.register("sh", second, ["second"])

  runs = run_two_stages() else panic("it doesn't time out")
  expect Exec.stdin_of(0) == "in\n" and Exec.stdin_of(1) == "a\nb\n"
  expect runs[0].output.kept == "a\nb\n".bytes and runs[0].status == :exited(0)
  expect runs[1].output.has_target() and runs[1].status == :exited(3)
  expect runs[1].errors.kept == "oops\n".bytes
}

test "a run that times out gives nothing, even if the line came out" {
  Exec.register("sh", Script { steps: [:sleep(1h)] }, ["first"])
  Exec.register("sh", Script { steps: [:stdout("x\n")] }, ["second"])
  expect run_two_stages() is none
  expect Exec.signals.has(:term)
}
