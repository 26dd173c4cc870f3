// The line that the user asked about, and how to spot it in a stream of any length.
part proofs/target

const blanks = ascii_set(" \t\r")

pub type Target { pub readonly line: List<u8>, pub readonly ignores_padding: Bool }
  claim if @ignores_padding and @line.size > 0 {
    not blanks.has(@line[0]) and not blanks.has(@line[@line.size - 1])
  }

// With `ignores_padding`, spaces, tabs and carriage returns at either end of a line don't count.
pub fn Target.new(line: [u8], ignores_padding: Bool = false) -> Target {
  claim result.ignores_padding == ignores_padding and result.line == result.unpadded(line)

  Target { line: if ignores_padding { line.trim_chars(blanks) } else { line }, ignores_padding }
}

// The part of a line that's compared.
pub spec fn Target.unpadded(self, line: [u8]) -> [u8] {
  if @ignores_padding { line.trim_chars(ascii_set(" \t\r")) } else { line }
}

// What it means for the line to come out: split all of `output` at its newlines, and compare each
// part. What follows the last newline is only a line if it isn't empty.
pub spec fn Target.is_a_line_of(self, output: [u8]) -> Bool {
  parts = output.parts('\n')
  any at in 0..parts.size {
    @unpadded(parts[at]) == @line and (at < parts.size - 1 or parts[at].size > 0)
  }
}

// The same, but only of the lines that have a newline.
pub spec fn Target.is_an_ended_line_of(self, output: [u8]) -> Bool {
  parts = output.parts('\n')
  any at in 0..parts.size - 1 { @unpadded(parts[at]) == @line }
}

// Whether one of the lines of `bytes` is this one.
pub fn Target.is_in(self, bytes: [u8]) -> Bool {
  claim result == @is_a_line_of(bytes)

  var watcher = Watcher.new(self)
  watcher.add(bytes)
  watcher.has_seen_line()
}

// How far a Watcher is into the current line.
type Progress = line_start | matched(Size) | mismatched

// Looks for a Target in bytes that arrive in pieces. It keeps none of them, since a trial may write
// gigabytes before it times out. For proofs, `stream` is all of the pieces so far.
pub type Watcher {
  pub readonly target: Target,
  pub readonly stream: ProofOnly<List<u8>> = proof_only([]),
  progress: Progress = :line_start,
  has_found: Bool = false,
}
  claim @target.is_tracked(@stream, @progress, @has_found)

pub fn Watcher.new(take target: Target) -> Watcher {
  claim result.target == old target and result.stream.size == 0

  Watcher { target }
}

pub fn Watcher.add(edit self, bytes: [u8]) {
  claim @target == old @target and @stream == old @stream + bytes

  for at, byte in bytes {
    invariant @target.is_tracked(@stream + bytes[..at], @progress, @has_found)

    proof one_more_byte(@stream + bytes[..at], byte)
    proof advance_is_right(@target, last_part(@stream + bytes[..at]), byte)
    proof whole_match_is_equal(@target, last_part(@stream + bytes[..at]))
    if byte == '\n' {
      if @progress.matched_size() == @target.line.size { @has_found = true }
      @progress = :line_start
    } else if @progress.matched_size() is some(size) {
      @progress = @target.advance(size, byte)
    }
  }

  @stream = proof_only(@stream + bytes)
}

// A last line counts even if it has no newline.
pub fn Watcher.has_seen_line(self) -> Bool {
  claim result == @target.is_a_line_of(@stream)

  proof whole_match_is_equal(@target, last_part(@stream))
  @has_found or (@progress is :matched(size) and size == @target.line.size)
}

// For a stream that was cut off, whose last part may only be the start of a line.
pub fn Watcher.has_seen_ended_line(self) -> Bool {
  claim result == @target.is_an_ended_line_of(@stream)

  @has_found
}

fn Progress.matched_size(self) -> Size? {
  match self {
    :line_start => 0
    :matched(size) => size
    :mismatched => none
  }
}

fn Target.advance(self, matched: Size, byte: u8) -> Progress {
  if @line.get(matched) == byte { return :matched(matched + 1) }
  is_at_an_end = matched == 0 or matched == @line.size
  if @ignores_padding and is_at_an_end and blanks.has(byte) {
    :matched(matched)
  } else {
    :mismatched
  }
}
