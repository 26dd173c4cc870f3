// The sample input, as lines that can be picked by position.

// Positions of lines in the sample, counting from 0.
pub type Subset = List<Size>

// `starts` has the offset of each line, and then the size of `bytes`.
pub type Sample { bytes: List<u8>, starts: List<Size> }

pub fn Sample.new(take bytes: List<u8>) -> Sample {
  var starts: List<Size> = [0]
  for at, byte in bytes {
    if byte == '\n' or at == bytes.size - 1 { starts.push(at + 1) }
  }

  Sample { bytes, starts }
}

pub fn Sample.line_count(self) -> Size { @starts.size - 1 }

// A line keeps its own ending, since a carriage return or a missing newline is often the puzzle.
pub fn Sample.line(self, position: Size) -> [u8] {
  @bytes[@starts[position]..@starts[position + 1]]
}

pub fn Sample.input_of(self, lines: [Size]) -> List<u8> {
  var input = List<u8>()
  for position in lines { input.extend(@line(position)) }
  input
}

pub fn all_lines(count: Size) -> Subset {
  claim result.size == count and every at in 0..count { result[at] == at }

  List.filled_by(count, position => position)
}

// Whether these are lines of a sample of `count` lines, in their original order and with no
// repeats.
pub spec fn is_in_order(lines: [Size], count: Int) -> Bool {
  (every at in 0..lines.size { lines[at] < count }) and every at in 0..lines.size {
    every later in at + 1..lines.size { lines[at] < lines[later] }
  }
}
