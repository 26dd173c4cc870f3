import random
import ./fake_trials { Answer, FakeTrials, FewJobs, SmallBudget, look_up, present_if }
import ./lab { Outcome, Trials }
import ./sample { NamedFile }

// Asks why "x" is missing.
fn why_missing(input: Str, from: Size? = none, budget: Int = 1000, jobs: Int = 4) -> Finding {
  var lab = Lab(budget, jobs)
  explain_absence(edit lab, Sample(input.bytes), Target("x"), from)
}

fn suppressed(sources: [Size], lines: [Size]) -> Finding {
  :example(Example { effect: :suppressed(sources), lines, minimality: :minimal })
}

// As `head -n 2` would be for line 500.
fn is_in_first_two(lines: [Size]) -> Outcome { present_if(lines.first_items(2).has(500)) }

test "finds the line's source, and the lines that push it out"
    with Trials = FakeTrials { rule: is_in_first_two } {
  expect why_missing("a\n".repeat(500) + "x\n" + "a\n".repeat(500))
    == suppressed([500], [498, 499, 500])
}

fn is_first(lines: [Size]) -> Outcome { present_if(lines.first() == 1) }

test "a budget can be as large as anyone can type" with Trials = FakeTrials { rule: is_first } {
  expect why_missing("a\nx\n", budget: Int.max_value() >> each(0..56)) == suppressed([1], [0, 1])
}

fn needs_two_and_not_a_third(lines: [Size]) -> Outcome {
  present_if(lines.has(30) and lines.has(35) and not lines.has(90))
}

test "finds sources that look nothing like the line"
    with Trials = FakeTrials { rule: needs_two_and_not_a_third } {
  expect why_missing("a\n".repeat(100)) == suppressed([30, 35], [30, 35, 90])
}

fn always(_lines: [Size], outcome: Outcome) -> Outcome { outcome }

test "a line that nothing produces was dropped, if its source is known"
    with Trials = FakeTrials { rule: always(_, :absent) } {
  expect why_missing("a\nx\n", from: 0) == :dropped(0)
  expect Trials.tried == [[0, 1], [0]]
  expect why_missing("a\nx\n") == :dropped(1)
  expect why_missing("a\nb\n") fails NoExample.no_source
}

test "a search that finds nothing keeps to its budget too"
    with Trials = FakeTrials { rule: always(_, :absent) } {
  budget = each(1, 2, 7, 100)
  expect why_missing("a\n".repeat(1000), none, budget, jobs: each(1, 4)) fails NoExample.no_source
  expect Trials.tried.size <= budget
}

test "a line that's there isn't missing" with Trials = FakeTrials { rule: always(_, :present) } {
  expect why_missing("x\n") fails NoExample.in_output
}

fn hangs_unless_whole(lines: [Size]) -> Outcome {
  if lines.size == 2 { :absent } else { :timed_out }
}

test "a line is only said not to come out if the whole input was run to its end" {
  (outcome, cause) = each(
    (Outcome.absent, NoExample.not_in_output),
    (Outcome.timed_out, NoExample.timed_out),
    (Outcome.killed(9), NoExample.killed(9)),
  )
  with Trials = FakeTrials { rule: always(_, outcome) } {
    var lab = Lab(budget: 10, jobs: 1)
    expect explain_line(edit lab, Sample("a\nb\nc\n".bytes)) fails NoExample(found)
      and found == cause
    expect Trials.tried == [[0, 1, 2]]
  }
}

test "a timeout doesn't show that a line is missing" {
  with Trials = FakeTrials { rule: always(_, :timed_out) } {
    expect why_missing("x\n") fails NoExample.timed_out
  }

  with Trials = FakeTrials { rule: hangs_unless_whole } {
    expect why_missing("a\nx\n") fails NoExample.no_source
  }
}

// Line 1 produces it, and lines 0 and 2 together suppress it.
fn has_no_answer_without_line_0(lines: [Size], no_answer: Outcome) -> Outcome {
  if lines == [1, 2] { no_answer } else { present_if(lines.has(1) and lines.size < 3) }
}

test "only the suppressor whose trial gave no answer is left in doubt" {
  no_answer = each(Outcome.timed_out, Outcome.killed(9))
  with Trials = FakeTrials { rule: has_no_answer_without_line_0(_, no_answer) } {
    expect why_missing("a\nx\nb\n") == :example(Example {
      effect: :suppressed([1]),
      lines: [0, 1, 2],
      minimality: :minimal_except([], [0]),
    })
  }
}

// Lines 0 and 3 are headers.
fn table_and_file() -> Sample {
  Sample("a\nb\nx\n".bytes, [NamedFile { name: "file", bytes: "c\nd\n".bytes }], has_headers: true)
}

test "a lost line is tried with every header, and may be one itself"
    with Trials = FakeTrials { rule: always(_, :absent) } {
  (from, tried): (Size, Subset) = each((0, [0, 3]), (1, [0, 1, 3]), (3, [0, 3]), (4, [0, 3, 4]))
  var lab = Lab(budget: 10, jobs: 1)
  expect explain_absence(edit lab, table_and_file(), Target("x"), from) == :dropped(from)
  expect Trials.tried == [all_lines(5), tried]
}

test "whatever the pipeline does, a missing line's example is all that it's said to be" (
  some_answers: [Answer; 32],
  spare_trials: SmallBudget,
  jobs: FewJobs,
) {
  var answers = some_answers
  answers[31] = :absent
  budget = spare_trials + 1
  (sample, headers, suspect): (Sample, Subset, Subset) =
    each((Sample("a\nb\nx\nc\nd\n".bytes), [], [2]), (table_and_file(), [0, 3], [0, 2, 3]))
  with Trials = FakeTrials { rule: look_up(_, answers) } {
    var lab = Lab(budget, jobs)
    finding = explain_absence(edit lab, sample, Target("x"), none) catch NoExample(cause) {
      expect Trials.tried.size <= budget
      expect cause == :no_source and (budget == 1 or look_up(suspect, answers) == :timed_out)
      return
    }

    expect Trials.tried.size <= budget
    :example(example) = finding else {
      expect finding == :dropped(2) and look_up(suspect, answers) == :absent
      return
    }

    :suppressed(sources) = example.effect else panic("the line is missing")
    expect example.lines == all_lines(5).filter(line => example.lines.has(line))
    expect headers.all(header => example.lines.has(header) and sources.has(header))
    expect look_up(example.lines, answers) == :absent
    expect look_up(example.lines.filter(line => sources.has(line)), answers) == :present
    if example.minimality is :out_of_trials {
      expect Trials.tried.size == budget
      return
    }

    for removed in example.lines {
      rest = example.lines.filter(line => line != removed)
      together = look_up(rest, answers)
      alone = look_up(rest.filter(line => sources.has(line)), answers)
      is_lost = together == :present or alone == :absent
      if example.minimality is :minimal_except(spare, _) and spare.has(removed) {
        expect headers.has(removed) and together == :absent and alone == :present
      } else if example.minimality is :minimal_except(_, doubtful) and doubtful.has(removed) {
        expect not is_lost and (together == :timed_out or alone == :timed_out)
      } else {
        expect is_lost
      }
    }
  }
}

// Rows that are read in records of `size`, one of which gives the line. With `is_reversed`, they're
// read from the end, as by tac. `fields` says which of that record's rows matter, apart from its
// last. The line also needs the rows `others`.
type Table { rows: Subset, size: Int, wanted: Int, fields: u16, is_reversed: Bool, others: Subset }

fn has_wanted_record(lines: [Size], source: Table) -> Outcome {
  var (all, kept) = (source.rows, lines.filter(line => source.rows[0] <= line <= source.rows[4999]))
  if source.is_reversed {
    all.reverse()
    kept.reverse()
  }

  wanted = all[source.wanted * source.size..][..source.size]
  last = source.size - 1
  present_if(
    source.others.all(line => lines.has(line))
      and kept.chunks(source.size).any(
        record => record.get(last) == wanted[last]
          and all_lines(last).all(at => (source.fields >> at) % 2 == 0 or record[at] == wanted[at])
      )
  )
}

// Where the 5,000 rows are. A title is a first line that's needed, though it isn't a header.
type Layout = input | input_with_header | input_with_title | file | file_with_headers

fn expect_one_record(
  layout: Layout,
  size: Int,
  wanted: Int,
  fields: u16,
  is_reversed: Bool,
  jobs: Int,
) {
  (sample, first, others): (Sample, Size, Subset) = match layout {
    :input => (Sample(blank_lines(5000)), 0, [])
    :input_with_header | :input_with_title =>
      (Sample(blank_lines(5001), has_headers: layout is :input_with_header), 1, [0])
    :file => (between_others(5000, has_headers: false), 300, [77, 5400])
    :file_with_headers => (between_others(5001, has_headers: true), 301, [0, 77, 300, 5301, 5400])
  }

  rows = List.filled_by(5000, nth => Size(first + nth))
  source = Table { rows, size, wanted: wanted % (5000 / size), fields, is_reversed, others }
  with Trials = FakeTrials { rule: has_wanted_record(_, source) } {
    var lab = Lab(budget: 2000, jobs)
    :example(example) = explain_line(edit lab, sample) else panic("the line isn't missing")
    expect example.lines.size == size + others.size and example.minimality == :minimal
  }
}

fn blank_lines(count: Size) -> List<u8> { List.filled(count, '\n') }

fn between_others(count: Size, has_headers: Bool) -> Sample {
  files = [count, 300].map(size => NamedFile { name: "file", bytes: blank_lines(size) })
  Sample(blank_lines(300), files, has_headers)
}

test "the first records of every size are found alone, and so is the last" {
  set_time_limit(120s)
  size = each(1..=16)
  expect_one_record(
    :input,
    size,
    each(0, 1, 2, 5000 / size - 1),
    0xffff,
    is_reversed: false,
    jobs: 4,
  )
}

test "a line that comes from one record of up to 16 rows needs only one record's worth" (
  seed: u64,
) {
  set_time_limit(120s)
  var rng = random.new(seed)
  expect_one_record(
    layout: Layout.all[rng.below(Layout.all.size)],
    size: 1 + rng.below(16),
    wanted: rng.below(5000),
    fields: u16(rng.below(1 << 16)),
    is_reversed: rng.below(2) == 1,
    jobs: 1 + rng.below(16),
  )
}
