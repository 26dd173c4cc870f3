// From the user's question to a small example.
import ./effect { among_first_lines }
import ./example { Example }
import ./guesses { Guesses }
import ./headers { has_every, headed, with_headers }
import ./lab { Lab }
import ./sample { Sample, Subset, all_lines, is_in_order }
import ./shrink { cut_rows, shrink }
import ./target { Target }

pub type Finding =
  | example(Example)
  // No lines were found that produce the missing line. This one should have, and was run with
  // nothing else but the headers.
  | dropped(Size)

// Whether this finding is made of the sample's lines, and the lab's trials bear it out.
pub spec fn Finding.is_sound(self, lab: Lab, sample: Sample) -> Bool {
  @keeps(sample.headers) and match self {
    :example(example) =>
      is_in_order(example.lines, sample.line_count()) and example.is_borne_out(lab, sample.headers)
    :dropped(line) =>
      line < sample.line_count() and lab.saw(headed([line], sample.headers), :absent)
  }
}

// Whether each set of lines that would be posted has all of these headers.
pub spec fn Finding.keeps(self, headers: [Size]) -> Bool {
  if self is :example(example) {
    has_every(example.lines, headers)
      and if example.effect is :suppressed(sources) { has_every(sources, headers) }
  }
}

// Whether every line was shown to be needed. No trial is ever run without a dropped line.
pub spec fn Finding.is_minimal(self) -> Bool {
  self is :example(example) and example.minimality is :minimal
}

pub type NoExample = not_in_output | in_output | no_source | timed_out | killed(Int)

// Whether the trial of the whole input bears out this reason for giving up.
spec fn NoExample.is_sound(self, lab: Lab, line_count: Size) -> Bool {
  lab.saw(all_lines(line_count), match self {
    :not_in_output | :no_source => :absent
    :in_output => :present
    :timed_out => :timed_out
    :killed(signal) => :killed(signal)
  })
}

// Finds a few lines that still produce the target line.
pub fn explain_line(edit lab: Lab, sample: Sample) -> Finding {
  claim lab.has_paid_since(old lab)
  claim if succeeds { lab.follows(old lab) and result.is_sound(lab, sample) }
  claim if succeeds { result is :example(example) and example.effect is :appears }
  claim if fails NoExample(cause) {
    cause.is_sound(lab, sample.line_count()) and cause is not :in_output | :no_source
  }

  claim Lab.new never called  // A second Lab would have a budget of its own.

  if not is_in_whole_output(edit lab, sample.line_count()) { fail NoExample.not_in_output }
  :example(
    shrink(edit lab, :appears, all_lines(sample.line_count()), sample.headers, sample.starts())
  )
}

// Finds a few lines that produce the target line, and a few more that suppress it. `from` is the
// line that the user expects to produce it.
pub fn explain_absence(edit lab: Lab, sample: Sample, target: Target, from: Size?) -> Finding {
  require if from is some(line) { line < sample.line_count() }
  claim lab.has_paid_since(old lab)
  claim if succeeds { lab.follows(old lab) and result.is_sound(lab, sample) }

  claim if succeeds and result is :example(example) { example.effect is :suppressed(_) }
  claim if fails NoExample(cause) {
    cause.is_sound(lab, sample.line_count()) and cause is not :not_in_output
  }

  claim Lab.new never called

  if is_in_whole_output(edit lab, sample.line_count()) { fail NoExample.in_output }

  // Guessing leaves half of the budget for shrinking.
  guesses = Guesses(sample, target, limit: if from is none { lab.trials_left / 2 } else { 0 })
  suspect = from else guesses.likely_source
  var dropped: Size? = none
  if suspect is some(line) {
    lines = with_headers([line], sample.headers)
    outcome = lab.run_one(lines)
    if outcome is :present { return suppression(edit lab, sample, lines) }
    if outcome is :absent { dropped = line }
  }

  if first_good_guess(edit lab, guesses, sample.headers) is some(sources) {
    return suppression(edit lab, sample, sources)
  }

  :dropped(dropped else fail NoExample.no_source)
}

fn first_good_guess(edit lab: Lab, guesses: Guesses, headers: [Size]) -> Subset? {
  proved require every header in headers { header < guesses.line_count }
  claim lab.has_paid_since(old lab)
  claim if succeeds { lab.follows(old lab) }
  claim if succeeds and result is some(lines) {
    lab.saw(lines, :present)
      and is_in_order(lines, guesses.line_count)
      and has_every(lines, headers)
  }

  for batch in all_lines(guesses.count()).chunks(lab.jobs) {
    subsets = batch.map(nth => with_headers(guesses.subset(nth), headers))
    if lab.run(subsets).find(:present) is some(at) { return subsets[at] }
  }

  none
}

fn suppression(edit lab: Lab, sample: Sample, take producers: Subset) -> Finding {
  proved require is_in_order(producers, sample.line_count())
    and has_every(producers, sample.headers)
  proved require lab.saw(producers, :present) and lab.saw(all_lines(sample.line_count()), :absent)
  claim lab.has_paid_since(old lab)
  claim if succeeds { lab.follows(old lab) and result.is_sound(lab, sample) }
  claim if succeeds {
    result is :example(example) and example.effect is :suppressed(_)
  }

  var sources = producers
  _ = cut_rows(edit lab, :appears, edit sources, sample.headers, sample.starts())

  line_count = sample.line_count()
  proof among_first_lines(all_lines(line_count), sources, line_count, sources.size)
  :example(
    shrink(edit lab, :suppressed(sources), all_lines(line_count), sample.headers, sample.starts())
  )
}

fn is_in_whole_output(edit lab: Lab, line_count: Size) -> Bool {
  require lab.trials_left > 0
  claim lab.has_paid_since(old lab)
  claim if succeeds {
    lab.follows(old lab) and lab.saw(all_lines(line_count), if result { :present } else { :absent })
  }

  claim if fails NoExample(cause) {
    cause.is_sound(lab, line_count) and cause is :timed_out | :killed(_)
  }

  match lab.run_one(all_lines(line_count)) {
    :present => true
    :absent => false
    :timed_out => fail NoExample.timed_out
    :killed(signal) => fail NoExample.killed(signal)
    :over_budget => panic("the budget has room for the first trial")
  }
}
