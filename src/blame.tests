import ./recording { Recording }
import ./launch { Status }
import ./taps { Flow }
import ./target { Target }

fn wrote(text: Str, status: Status = :exited(0), flow: Flow = :passed_on) -> StageRun {
  errors = Recording(Target("x"), max_lines: 1)
  var output = errors
  output.add(text)
  StageRun { command: "", output, errors, status, flow }
}

fn trail(is_in_input: Bool, stages: [StageRun]) -> Trail { Trail { is_in_input, stages } }

test "the last stage that loses the line is blamed" {
  expect trail(true, [wrote("a\n"), wrote("")]).losing_stage() == 0
  expect trail(each(true, false), [wrote(""), wrote("a\nx"), wrote("a\n"), wrote("")])
      .losing_stage()
    == 2
}

test "none is if the line is never seen, or comes out" {
  expect trail(false, [wrote("a\n"), wrote("")]).losing_stage() is none
  expect trail(true, [wrote("a\n"), wrote("x\n")]).losing_stage() is none
}

test "a stage that's cut off isn't blamed, but another can be" {
  status: Status = each(Status.exited(0), Status.killed(13), Status.exited(141))
  expect trail(true, [wrote("a\n", status, flow: :cut_off), wrote("")]).losing_stage() is none
  expect trail(true, [wrote("x\n", status, flow: :cut_off), wrote("")]).losing_stage() == 1
}

test "none is blamed if a later one was cut off, though it's suspected" {
  stages = [wrote("a\n"), wrote("a\n", flow: :cut_off), wrote("")]
  expect trail(true, stages).suspect() == 0 and trail(true, stages).losing_stage() is none
}

test "one that may only change the line isn't blamed if its output is kept from a later one" {
  stages = [wrote("a\n"), wrote("a\n", flow: :outlasted_reader), wrote(""), wrote("")]
  expect trail(true, stages[..3]).losing_stage() == 0
  expect trail(true, stages).losing_stage() is none
  expect trail(true, stages).losing_stage(known_filters: [0]) == 0
}

test "a stage is only known as a filter if it's given the line and writes nothing" {
  stages = [wrote(""), wrote("x\n"), wrote("a\n"), wrote(""), wrote("x\n"), wrote("")]
  expect trail(true, stages).filters() == [0, 5] and trail(false, stages).filters() == [5]
}

test "the start of a longer line isn't the line" {
  expect trail(true, [wrote("a\nx", :killed(13), flow: :cut_off), wrote("")]).losing_stage() is none
}

test "none is blamed if any was killed, though one may fail" {
  killed = each(
    wrote("", :killed(9)),
    wrote("", :killed(13)),
    wrote("", :exited(137)),
    wrote("", :exited(141)),
    wrote("", :killed(9), flow: :cut_off),
  )
  expect trail(true, [wrote(""), killed, wrote("")]).losing_stage() is none
  expect trail(true, [wrote("", :exited(each(1, 2, 127, 128, 255)))]).losing_stage() == 0
}
