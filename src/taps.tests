import exec { FakeExec, FakeStreams, Script, Scripts }
import ./target { Target }

with Exec, Scripts = FakeExec.new(), Net = FakeStreams.new()

const sh = Shell { program: "sh", timeout: 10s }

fn run_stage(command: Str) -> List<StageRun>? {
  run(sh, none, Pipeline.parse(command), "in\n", Recording(Target("x"), 9))
}

// A fake shell can't open another process's pipes, so each of these stages is launched alone.
test "each stage gets what the one before it wrote, and every stream is recorded" {
  Exec.register("sh", Script { steps: [:read_to_end, :stdout("a\n"), :stdout("b\n")] }, ["first"])
  second = Script { code: 3, steps: [:read_to_end, :stderr("oops\n"), :stdout("x\n")] }
  Exec.register("sh", second, ["second"])

  launches = ["first", "second"].map(command => Launch(sh, none, Pipeline.parse(command)))
  runs = carry(launches.map(launch => launch.stages[0]), "in\n", Recording(Target("x"), 9))
  expect Exec.stdin_of(0) == "in\n" and Exec.stdin_of(1) == "a\nb\n"
  expect runs[0].output.kept == "a\nb\n".bytes and launches[0].wait()[0].status == :exited(0)
  expect runs[1].output.has_target() and launches[1].wait()[0].status == :exited(3)
  expect runs[1].errors.kept == "oops\n".bytes
}

test "a run that times out gives nothing, even if the line came out" {
  Exec.register("sh", Script { steps: [:stdout("x\n"), :sleep(1h)] })
  expect run_stage("slow") is none
  expect Exec.signals.has(:term)
}
