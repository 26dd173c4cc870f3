// The line that the user asked about, and how to spot it in a stream of any length.

const blanks = ascii_set(" \t\r")

pub type Target { pub readonly line: List<u8>, ignores_padding: Bool }

// With `ignores_padding`, spaces, tabs and carriage returns at either end of a line don't count.
pub fn Target.new(line: [u8], ignores_padding: Bool = false) -> Target {
  Target { line: if ignores_padding { line.trim_chars(blanks) } else { line }, ignores_padding }
}

// Whether one of the lines of `bytes` is this one.
pub fn Target.is_in(self, bytes: [u8]) -> Bool {
  var watcher = Watcher.new(self)
  watcher.add(bytes)
  watcher.has_seen_line()
}

// How far a Watcher is into the current line.
type Progress = line_start | matched(Size) | mismatched

// Looks for a Target in bytes that arrive in pieces. It keeps none of them, since a trial may write
// gigabytes before it times out.
pub type Watcher { target: Target, progress: Progress = :line_start, has_found: Bool = false }

pub fn Watcher.new(take target: Target) -> Watcher { Watcher { target } }

pub fn Watcher.add(edit self, bytes: [u8]) {
  for byte in bytes {
    if byte == '\n' {
      if @matched_size() == @target.line.size { @has_found = true }
      @progress = :line_start
    } else if @matched_size() is some(size) {
      @progress = @target.advance(size, byte)
    }
  }
}

// A last line counts even if it has no newline.
pub fn Watcher.has_seen_line(self) -> Bool {
  @has_found or (@progress is :matched(size) and size == @target.line.size)
}

fn Watcher.matched_size(self) -> Size? {
  match @progress {
    :line_start => 0
    :matched(size) => size
    :mismatched => none
  }
}

fn Target.advance(self, matched: Size, byte: u8) -> Progress {
  if @line.get(matched) == byte { return :matched(matched + 1) }
  is_at_an_end = matched == 0 or matched == @line.size
  if @ignores_padding and is_at_an_end and blanks.has(byte) {
    :matched(matched)
  } else {
    :mismatched
  }
}
