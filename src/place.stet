// A line of the input or of a named file, as the user writes it after --from.
import ./sample { Sample }

// `number` counts from 1, and `file` is none for the input.
pub data Place { file: Text?, number: Int }

pub Place is Shown {
  fn text(self) -> Text {
    if @file is some(name) { "{name}:{@number}" } else { "{@number}" }
  }
}

pub Place is FromText {
  misfit = "has to be an integer, or NAME:N"

  fn read(text: Str) -> Place? {
    (name, some(digits)) = text.cut_last(':')
      else return Place { file: none, number: try text.to_int() }
    Place { file: name, number: try digits.to_int() }
  }
}

pub data NotInSample { message: Text }

pub fn Place.position_in(self, sample: Sample) -> Size {
  // It's that line of that file, and never a line of the next one.
  claim if succeeds {
    result < sample.line_count() and any section in sample.sections {
      section.name == @file and section.has(result) and result - section.first + 1 == @number
    }
  }

  owner = if @file is some(name) { "\"{name}\"" } else { "the input" }
  section = sample.sections.first_where(section => section.name == @file)
    else fail NotInSample { message: "--from names {owner}, but no --file does" }
  if not (1 <= @number <= section.line_count()) {
    fail NotInSample { message: "{owner} has no line {@number}" }
  }

  section.first + @number - 1
}
