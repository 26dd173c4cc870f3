// The last runs of an example, which confirm its effect and record what the walkthrough shows.
import tasks
import xxh { Xxh64 }
import ./blame { Trail, is_lost_at }
import ./effect { among, sources_in }
import ./example { Example, Minimality }
import ./folder { with_folder, write_files }
import ./headers { has_every, headed, with_headers }
import ./lab { Outcome }
import ./pipeline { Pipeline }
import ./recording { Recording }
import ./runner { Runner }
import ./sample { Sample, Subset, all_lines, is_ascending }
import ./search { Finding }
import ./shell { Shell }
import ./taps { StageRun }
import ./target { Target }

pub table NotConfirmed | message: Str {
  no_answer            | "it timed out or was killed (try a longer --timeout)"
  different
    | "it gave a different result. The pipeline may be random, or its trials may share a file (try --jobs 1)"
}

// A run of the pipeline on these lines. `output_changed` means that the other run that confirmed it
// wrote different bytes.
pub data Demo { lines: Subset, stages: List<StageRun>, output_changed: Bool = false }

// A finding, with the runs that confirmed it.
pub type Story =
  | appears(Demo, Minimality)
  | suppressed(alone: Demo, together: Demo, Minimality)
  // The run is of `source` and any headers. `lost_at` is the stage that loses the line with the
  // whole input, if a run showed that.
  | dropped(Demo, source: Size, lost_at: Size?)

pub fn Story.output_changed(self) -> Bool {
  match self {
    :appears(demo, _) | :dropped(demo, _, _) => demo.output_changed
    :suppressed(alone, together, _) => alone.output_changed or together.output_changed
  }
}

spec fn Story.shows(self, finding: Finding, headers: [Size]) -> Bool {
  match self {
    :appears(demo, minimality) => finding is :example(example)
      and example.effect is :appears
      and example.minimality == minimality
      and demo.lines == example.lines
      and demo.ends_with_target()
    :suppressed(alone, together, minimality) => finding is :example(example)
      and example.effect is :suppressed(sources)
      and example.minimality == minimality
      and alone.lines == among(example.lines, sources)
      and alone.ends_with_target()
      and together.lines == example.lines
      and not together.ends_with_target()
    :dropped(demo, source, _) => finding == :dropped(source)
      and demo.lines == headed([source], headers)
      and not demo.ends_with_target()
  }
}

// Whether every run that it shows has all of these headers, with its lines in order.
pub spec fn Story.keeps(self, headers: [Size]) -> Bool {
  match self {
    :appears(demo, _) | :dropped(demo, _, _) => demo.keeps(headers)
    :suppressed(alone, together, _) => alone.keeps(headers) and together.keeps(headers)
  }
}

pub spec fn Demo.keeps(self, headers: [Size]) -> Bool {
  is_ascending(@lines) and has_every(@lines, headers)
}

spec fn Demo.ends_with_target(self) -> Bool {
  @stages.last() is some(stage) and stage.output.has_target()
}

pub data Rig {
  shell: Shell,
  pipeline: read Pipeline,
  sample: read Sample,
  target: read Target,
  blank: Recording,
}

pub fn Rig.runner(self) -> Runner {
  Runner { shell: @shell, pipeline: @pipeline.text, sample: @sample, target: @target }
}

pub fn Rig.confirm(self, finding: Finding) -> Story {
  proved require finding.keeps(@sample.headers)
  proved require if finding is :example(example) { is_ascending(example.lines) }
  claim if succeeds { result.keeps(@sample.headers) }

  // The runs that the walkthrough shows are of the lines that were found, and have the effect.
  claim if succeeds { result.shows(finding, @sample.headers) }

  claim if succeeds and result is :dropped(_, _, lost_at) {
    last Rig.find_loss returned found and found == lost_at
  }

  // These are the four runs that README.md allows beyond the budget.
  claim Runner.run_trial.calls.size + taps.run.calls.size <= 4

  match finding {
    :dropped(line) => {
      demo = @demonstrate(with_headers([line], @sample.headers), :absent)
      lost_at = @find_loss(demo)
      :dropped(demo, line, lost_at)
    }
    :example(Example { effect, lines, minimality }) => match effect {
      :appears => :appears(@demonstrate(lines, :present), minimality)
      :suppressed(sources) => {
        alone = @demonstrate(sources_in(lines, sources), :present)
        :suppressed(alone, @demonstrate(lines, :absent), minimality)
      }
    }
  }
}

// Runs these lines once as a trial with no other beside it, which is how a reader will run them,
// and once with taps. Both runs have to end as `expected`. They're outside the search's budget.
fn Rig.demonstrate(self, lines: [Size], expected: Outcome) -> Demo {
  claim if succeeds {
    result.lines == lines
      and any Runner.run_trial(_, tried) returned outcome { tried == lines and outcome == expected }
  }

  claim if succeeds { result.ends_with_target() == (expected is :present) }
  claim if succeeds {
    last Rig.tap(_, tapped) returned some(stages)
      and tapped == lines
      and identical(stages, result.stages)
  }

  claim Runner.run_trial.calls.size <= 1 and taps.run.calls.size <= 1

  // The output may be too long to keep, so the runs are compared by their checksums.
  var hash = Xxh64.new()
  check(@runner().run_trial(lines, bytes => hash.add(bytes)), expected)

  stages = @tap(lines) else fail NotConfirmed.no_answer
  output = stages[stages.size - 1].output
  check(if output.has_target() { :present } else { :absent }, expected)
  Demo { lines, stages, output_changed: output.checksum() != hash.digest() }
}

// Runs the whole input, to see which stage loses the line. `demo` is the run of just the line that
// should have produced it.
fn Rig.find_loss(self, demo: Demo) -> Size? {
  // A stage is named exactly if the last run of all the lines finished, and lost it there.
  claim before Rig.tap(_, lines, _) { lines == all_lines(@sample.line_count()) }
  claim if succeeds {
    last Rig.tap returned run and match run {
      some(stages) => last Trail.filters returned filters and every at: Size {
        (result == at)
          == is_lost_at(@target.is_a_line_of(@sample.input().bytes), stages, filters, at)
      }
      none => result is none
    }
  }

  claim Runner.run_trial never called and taps.run.calls.size <= 2

  input = @sample.input()
  known_filters = Trail(@target, input.bytes_of(demo.lines), demo.stages).filters()
  var trail = Trail(@target, input.bytes, try @tap_whole_input())

  // The stages before the suspect are still cut off, as `yes` has to be.
  if trail.unsettled_suspect() is some(suspect) {
    trail.stages = try @tap_whole_input(finish_from: suspect)
  }

  trail.losing_stage(known_filters)
}

fn Rig.tap_whole_input(self, finish_from: Size? = none) -> List<StageRun>? {
  run = @tap(all_lines(@sample.line_count()), finish_from)

  // After a timeout there's still a walkthrough, but not after Ctrl-C.
  if tasks.is_canceled() { fail NoAnswer {} }
  run
}

// The stages from `finish_from` on are never cut off. Returns none if the run doesn't finish.
pub fn Rig.tap(self, lines: [Size], finish_from: Size? = none) -> List<StageRun>? {
  claim before taps.run(_, _, pipeline, input, _, _) {
    pipeline == @pipeline and input == @sample.input().joined(lines)
  }

  // If there are files, it starts in a folder where they've been written with those lines.
  claim before taps.run(_, folder, _, _, _, _) {
    if folder is some(path) {
      write_files(path, @sample, lines) returned _
    } else {
      not @sample.has_files()
    }
  }

  input = @sample.input().bytes_of(lines)
  with_folder(
    @sample,
    lines,
    folder => taps.run(@shell, folder, @pipeline, input, @blank, finish_from),
  )
}

fn check(outcome: Outcome, expected: Outcome) {
  if outcome is not :present | :absent { fail NotConfirmed.no_answer }
  if outcome != expected { fail NotConfirmed.different }
}
