import ./recording { Recording }
import ./launch { Status }
import ./taps { Flow }
import ./target { Target }

fn wrote(text: Str, status: Status = :exited(0), flow: Flow = :passed_on) -> StageRun {
  errors = Recording(Target("x"), max_lines: 1)
  var output = errors
  output.add(text)
  StageRun { command: "", output, errors, status, flow }
}

test "the last stage that loses the line is blamed" {
  expect losing_stage(true, [wrote("a\n"), wrote("")]) == 0
  expect losing_stage(each(true, false), [wrote(""), wrote("a\nx"), wrote("a\n"), wrote("")]) == 2
}

test "none is if the line is never seen, or comes out" {
  expect losing_stage(false, [wrote("a\n"), wrote("")]) is none
  expect losing_stage(true, [wrote("a\n"), wrote("x\n")]) is none
}

test "a stage that's cut off isn't blamed, but another can be" {
  status: Status = each(Status.exited(0), Status.killed(13), Status.exited(141))
  expect losing_stage(true, [wrote("a\n", status, flow: :cut_off), wrote("")]) is none
  expect losing_stage(true, [wrote("x\n", status, flow: :cut_off), wrote("")]) == 1
}

test "none is blamed if a later one was cut off, though it's suspected" {
  stages = [wrote("a\n"), wrote("a\n", flow: :cut_off), wrote("")]
  expect suspect_stage(true, stages) == 0 and losing_stage(true, stages) is none
}

test "one that may only change the line isn't blamed if its output is kept from a later one" {
  stages = [wrote("a\n"), wrote("a\n", flow: :outlasted_reader), wrote(""), wrote("")]
  expect losing_stage(true, stages[..3]) == 0
  expect losing_stage(true, stages) is none
  expect losing_stage(true, stages, droppers: [0]) == 0
}

test "a stage only drops the line if it's given it and writes nothing" {
  stages = [wrote(""), wrote("x\n"), wrote("a\n"), wrote(""), wrote("x\n"), wrote("")]
  expect dropping_stages(true, stages) == [0, 5] and dropping_stages(false, stages) == [5]
}

test "the start of a longer line isn't the line" {
  expect losing_stage(true, [wrote("a\nx", :killed(13), flow: :cut_off), wrote("")]) is none
}

test "none is blamed if any was killed, though one may fail" {
  killed = each(
    wrote("", :killed(9)),
    wrote("", :killed(13)),
    wrote("", :exited(137)),
    wrote("", :exited(141)),
    wrote("", :killed(9), flow: :cut_off),
  )
  expect losing_stage(true, [wrote(""), killed, wrote("")]) is none
  expect losing_stage(true, [wrote("", :exited(each(1, 2, 127, 128, 255)))]) == 0
}
