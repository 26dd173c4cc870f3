// The sample input, as lines that can be picked by position.

// Positions of lines in the sample, counting from 0.
pub type Subset = List<Size>

// `starts` has the offset of each line, and then the size of `bytes`.
pub type Sample { pub readonly bytes: List<u8>, starts: List<Size> }
  claim @starts.size >= 1 and @starts[0] == 0 and @starts[@starts.size - 1] == @bytes.size
  claim every at in 1..@starts.size { is_line_at(@bytes, @starts[at - 1], @starts[at]) }

spec fn is_line_at(bytes: [u8], from: Int, to: Int) -> Bool {
  0 <= from < to <= bytes.size
    and (every at in from..to - 1 { bytes[at] != '\n' })
    and (bytes[to - 1] == '\n' or to == bytes.size)
}

pub fn Sample.new(take bytes: List<u8>) -> Sample {
  claim result.bytes == old bytes

  var starts: List<Size> = [0]
  for at, byte in bytes {
    invariant starts.size >= 1 and starts[0] == 0 and starts[starts.size - 1] <= at

    // Each line that has ended is whole, and the one after them has no newline yet.
    invariant every nth in 1..starts.size { is_line_at(bytes, starts[nth - 1], starts[nth]) }
    invariant every unended in starts[starts.size - 1]..at { bytes[unended] != '\n' }

    if byte == '\n' or at == bytes.size - 1 { starts.push(at + 1) }
  }

  Sample { bytes, starts }
}

pub fn Sample.line_count(self) -> Size { @starts.size - 1 }

// A line keeps its own ending, since a carriage return or a missing newline is often the puzzle.
pub fn Sample.line(self, position: Size) -> [u8] {
  require position < @line_count()

  // It's one whole line, and only the last can lack a newline.
  claim result.size > 0 and not result[..result.size - 1].has('\n')
  claim result[result.size - 1] == '\n' or position == @line_count() - 1

  @bytes[@starts[position]..@starts[position + 1]]
}

// The bytes of these lines, one after another.
pub spec fn Sample.joined(self, lines: [Size]) -> [u8] {
  lines.flat_map(position => if position < @line_count() { @line(position) } else { [] })
}

pub fn Sample.input_of(self, lines: [Size]) -> List<u8> {
  claim result == @joined(lines)

  var input = List<u8>()
  for position in lines { input.extend(@line(position)) }
  input
}

// Together the lines are the user's input, with no byte lost, added or changed.
pub proof fn lines_make_up_the_input(sample: Sample) {
  claim sample.joined(all_lines(sample.line_count())) == sample.bytes

  first_lines_make_up_a_prefix(sample, all_lines(sample.line_count()))
}

proof fn first_lines_make_up_a_prefix(sample: Sample, lines: [Size]) {
  require lines.size <= sample.line_count(), every at in 0..lines.size { lines[at] == at }
  claim sample.joined(lines) == sample.bytes[..sample.starts[lines.size]]

  if lines.size > 0 {
    first_lines_make_up_a_prefix(sample, lines[..lines.size - 1])
  }
}

pub fn all_lines(count: Size) -> Subset {
  claim result.size == count and every at in 0..count { result[at] == at }

  List.filled_by(count, position => position)
}

// Whether these are lines of a sample of `count` lines, in their original order and with no
// repeats.
pub spec fn is_in_order(lines: [Size], count: Int) -> Bool {
  (every at in 0..lines.size { lines[at] < count }) and every at in 0..lines.size {
    every later in at + 1..lines.size { lines[at] < lines[later] }
  }
}
