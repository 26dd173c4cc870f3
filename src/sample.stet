// The sample input and the named files, as lines that can be picked by position.

// Positions of lines in the sample, counting from 0. The input's come first, and then each file's.
pub type Subset = List<Size>

pub data NamedFile { name: Text, bytes: List<u8> }

// `headers` are the lines that every example keeps. The others are called rows.
pub type Sample { pub readonly sections: List<Section>, pub readonly headers: Subset }
  // The first is the input, and the rest are files.
  claim @sections.size >= 1 and @sections[0].first == 0
  claim every at in 0..@sections.size { (@sections[at].name is none) == (at == 0) }
  // No position is skipped, or belongs to two of them.
  claim every at in 1..@sections.size { @sections[at].first == @sections[at - 1].end() }
  claim every header in @headers { header < @sections[@sections.size - 1].end() }

pub fn Sample.new(
  take input: List<u8>,
  take files: List<NamedFile> = [],
  has_headers: Bool = false,
) -> Sample {
  claim result.is_made_of(old input, old files)
  claim if has_headers { result.has_first_lines_as_headers() } else { result.headers.is_empty() }

  var sections: List<Section> = [Section(none, 0, input)]
  for file in take files {
    sections.push(Section(file.name, sections[sections.size - 1].end(), file.bytes))
  }

  var headers = Subset()
  for section in sections {
    if has_headers and section.line_count() > 0 { headers.push(section.first) }
  }

  Sample { sections, headers }
}

pub spec fn Sample.is_made_of(self, input: [u8], files: [NamedFile]) -> Bool {
  @input().bytes == input and @sections.size == files.size + 1 and every at in 0..files.size {
    @sections[at + 1].name == files[at].name and @sections[at + 1].bytes == files[at].bytes
  }
}

// Whether the headers are just the first line of the input and of each file, where there is one.
pub spec fn Sample.has_first_lines_as_headers(self) -> Bool {
  (every section in @sections { section.bytes.is_empty() or @headers.has(section.first) })
    and every header in @headers {
      any section in @sections { section.first == header and not section.bytes.is_empty() }
    }
}

pub fn Sample.input(self) -> read Section { @sections[0] }

pub fn Sample.has_files(self) -> Bool { @sections.size > 1 }

pub fn Sample.line_count(self) -> Size { @sections[@sections.size - 1].end() }

pub fn Sample.row_count(self) -> Size { @line_count() - @headers.size }

// The position at which the input and each file begins.
pub fn Sample.starts(self) -> List<Size> { @sections.map(section => section.first) }

pub fn Sample.line(self, position: Size) -> [u8] {
  section = @sections.first_where(section => section.has(position))
    else panic("the position is in the sample")
  section.line(position)
}

// The input, which has no name, or one file. `first` is the position of its first line. `starts`
// has the offset of each line, and then the size of `bytes`.
pub type Section {
  pub readonly name: Text?,
  pub readonly first: Size,
  pub readonly bytes: List<u8>,
  starts: List<Size>,
}
  claim @starts.size >= 1 and @starts[0] == 0 and @starts[@starts.size - 1] == @bytes.size
  claim every at in 1..@starts.size { is_line_at(@bytes, @starts[at - 1], @starts[at]) }

spec fn is_line_at(bytes: [u8], from: Int, to: Int) -> Bool {
  0 <= from < to <= bytes.size
    and (every at in from..to - 1 { bytes[at] != '\n' })
    and (bytes[to - 1] == '\n' or to == bytes.size)
}

fn Section.new(take name: Text?, first: Size, take bytes: List<u8>) -> Section {
  claim result.name == old name and result.first == first and result.bytes == old bytes

  var starts: List<Size> = [0]
  for at, byte in bytes {
    invariant starts.size >= 1 and starts[0] == 0 and starts[starts.size - 1] <= at

    // Each line that has ended is whole, and the one after them has no newline yet.
    invariant every nth in 1..starts.size { is_line_at(bytes, starts[nth - 1], starts[nth]) }
    invariant every unended in starts[starts.size - 1]..at { bytes[unended] != '\n' }

    if byte == '\n' or at == bytes.size - 1 { starts.push(at + 1) }
  }

  Section { name, first, bytes, starts }
}

pub fn Section.line_count(self) -> Size { @starts.size - 1 }

// The position after its last line.
pub fn Section.end(self) -> Int { @first + @line_count() }

pub fn Section.has(self, position: Size) -> Bool { @first <= position < @end() }

// A line keeps its own ending, since a carriage return or a missing newline is often the puzzle.
pub fn Section.line(self, position: Size) -> [u8] {
  require @has(position)

  // It's one whole line, and only the last can lack a newline.
  claim result.size > 0 and not result[..result.size - 1].has('\n')
  claim result[result.size - 1] == '\n' or position == @end() - 1

  @bytes[@starts[position - @first]..@starts[position - @first + 1]]
}

// The bytes of those of these lines that are its own, one after another.
pub spec fn Section.joined(self, lines: [Size]) -> [u8] {
  lines.flat_map(position => if @has(position) { @line(position) } else { [] })
}

pub fn Section.bytes_of(self, lines: [Size]) -> List<u8> {
  claim result == @joined(lines)

  var bytes = List<u8>()
  for position in lines {
    if @has(position) { bytes.extend(@line(position)) }
  }

  bytes
}

// All of the lines give the user's input and each file, with no byte lost, added or changed.
pub proof fn lines_make_up_each_section(sample: Sample, at: Size) {
  require at < sample.sections.size
  claim if all_lines(sample.line_count()) returns lines {
    sample.sections[at].joined(lines) == sample.sections[at].bytes
  }

  ends_within_the_sample(sample, at)
  if all_lines(sample.line_count()) returns lines {
    first_lines_make_up_a_prefix(sample.sections[at], lines)
  }
}

proof fn ends_within_the_sample(sample: Sample, at: Size) {
  require at < sample.sections.size
  claim sample.sections[at].end() <= sample.line_count()
  decreases sample.sections.size - at

  if at + 1 < sample.sections.size { ends_within_the_sample(sample, at + 1) }
}

proof fn first_lines_make_up_a_prefix(section: Section, lines: [Size]) {
  require every at in 0..lines.size { lines[at] == at }

  spec count = min(max(lines.size - section.first, 0), section.line_count())
  claim section.joined(lines) == section.bytes[..section.starts[count]]

  if lines.size > 0 {
    first_lines_make_up_a_prefix(section, lines[..lines.size - 1])
  }
}

// If a section's first line is among these, its share of them begins with that whole line.
pub proof fn first_line_comes_first(section: Section, lines: [Size]) {
  require is_ascending(lines), section.has(section.first)
  claim if lines.has(section.first) {
    section.joined(lines).starts_with(section.line(section.first))
  }

  claim if every line in lines { line < section.first } { section.joined(lines).is_empty() }

  if lines.size > 0 { first_line_comes_first(section, lines[..lines.size - 1]) }
}

pub fn all_lines(count: Size) -> Subset {
  claim result.size == count and every at in 0..count { result[at] == at }
  claim every line: Size { result.has(line) == (line < count) }

  List.filled_by(count, position => position)
}

// Whether these are lines of a sample of `count` lines, in their original order and with no
// repeats.
pub spec fn is_in_order(lines: [Size], count: Int) -> Bool {
  (every at in 0..lines.size { lines[at] < count }) and is_ascending(lines)
}

pub spec fn is_ascending(lines: [Size]) -> Bool {
  every at in 0..lines.size {
    every later in at + 1..lines.size { lines[at] < lines[later] }
  }
}
