import ./fake_trials { Answer, FakeTrials, FewJobs, SmallBudget, look_up, present_if }
import ./lab { Outcome, Trials }
import ./sample { all_lines }

fn shrink_all(
  line_count: Size,
  budget: Size = 1000,
  jobs: Int = 1,
  headers: [Size] = [],
) -> Example {
  var lab = Lab(budget, jobs)
  shrink(edit lab, :appears, all_lines(line_count), headers, starts: [0])
}

fn needs_three(lines: [Size]) -> Outcome {
  present_if([7, 4000, 9999].all(needed => lines.has(needed)))
}

test "finds three lines among ten thousand, with any number of jobs"
    with Trials = FakeTrials { rule: needs_three } {
  expect shrink_all(10_000, jobs: each(1, 4))
    == Example { effect: :appears, lines: [7, 4000, 9999], minimality: :minimal }
  expect Trials.tried.size < 300
}

fn ends_a_record_of_three(lines: [Size]) -> Outcome {
  present_if(lines.find(299) is some(at) and at % 3 == 2)
}

test "cuts whole records of three lines" with Trials = FakeTrials { rule: ends_a_record_of_three } {
  expect shrink_all(600).lines.size == 3
}

fn ends_a_record_under_a_header(lines: [Size]) -> Outcome {
  present_if(lines.find(300) is some(at) and at % 3 == 0)
}

test "and does so under a header" with Trials = FakeTrials { rule: ends_a_record_under_a_header } {
  expect shrink_all(601, headers: [0]).lines.size == 4
}

// As `sed -n 100p` would be.
fn is_hundredth(lines: [Size]) -> Outcome { present_if(lines.get(99) == 99) }

test "looking for records takes few trials where there are none"
    with Trials = FakeTrials { rule: is_hundredth } {
  expect shrink_all(5000).lines == all_lines(100)
  expect Trials.tried.size < 400
}

// As `tail -n +2` would be for line 500.
fn is_not_first(lines: [Size]) -> Outcome { present_if(lines.find(500) is some(at) and at > 0) }

test "no row takes a header's place" with Trials = FakeTrials { rule: is_not_first } {
  expect shrink_all(1000, headers: [0])
    == Example { effect: :appears, lines: [0, 500], minimality: :minimal }
  expect Trials.tried.filter(lines => not lines.has(0)) == [[500]]
}

test "a header that isn't needed stays, and the example isn't called minimal"
    with Trials = FakeTrials { rule: needs_three } {
  expect shrink_all(10_000, headers: [0, 4000, 5000]) == Example {
    effect: :appears,
    lines: [0, 7, 4000, 5000, 9999],
    minimality: :minimal_except([0, 5000], []),
  }
}

fn is_constant(_lines: [Size]) -> Outcome { :present }

test "a line that needs no input has an empty example"
    with Trials = FakeTrials { rule: is_constant } {
  expect shrink_all(each(0, 1, 50)) == Example { effect: :appears, lines: [], minimality: :minimal }
}

fn hangs_without_line_2(lines: [Size]) -> Outcome {
  if lines.has(2) { present_if(lines.has(5)) } else { :timed_out }
}

test "a timeout neither removes a line nor shows that it's needed"
    with Trials = FakeTrials { rule: hangs_without_line_2 } {
  expect shrink_all(8)
    == Example { effect: :appears, lines: [2, 5], minimality: :minimal_except([], [2]) }
}

test "stops at the budget" with Trials = FakeTrials { rule: needs_three } {
  example = shrink_all(10_000, budget: 9, jobs: 4)
  expect example.minimality == :out_of_trials and needs_three(example.lines) == :present
  expect Trials.tried.size == 9
}

test "whatever the pipeline does, the example is all that it's said to be" (
  some_answers: [Answer; 32],
  budget: SmallBudget,
  jobs: FewJobs,
  is_header: [Bool; 5]?,
) {
  headers = all_lines(5).filter(line => is_header is some(marks) and marks[line])
  var answers = some_answers
  answers[31] = :present
  with Trials = FakeTrials { rule: look_up(_, answers) } {
    example = shrink_all(5, budget, jobs, headers)
    expect headers.all(header => example.lines.has(header))
    expect look_up(example.lines, answers) == :present
    expect example.lines == all_lines(5).filter(line => example.lines.has(line))
    expect Trials.tried.size <= budget

    for removed in example.lines {
      outcome = look_up(example.lines.filter(line => line != removed), answers)
      match example.minimality {
        :minimal => expect outcome == :absent
        :minimal_except(spare, _) if spare.has(removed) =>
          expect outcome == :present and headers.has(removed)
        :minimal_except(_, lines) => expect outcome
          == if lines.has(removed) { :timed_out } else { :absent }
        :out_of_trials => expect Trials.tried.size == budget
      }
    }
  }
}
