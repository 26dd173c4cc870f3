// What went through one pipe. Only the start is kept, since a stage such as `yes` never stops.
import ./target { Target, Watcher }

// Room for each line that's kept, on average.
const bytes_per_line = 1024

pub type Recording {
  pub readonly kept: List<u8> = [],
  max_lines: Int,
  total_bytes: Size = 0,
  newlines: Size = 0,
  ends_mid_line: Bool = false,
  watcher: Watcher,
}

pub fn Recording.new(target: Target, max_lines: Int) -> Recording {
  Recording { max_lines, watcher: Watcher(target) }
}

pub fn Recording.add(edit self, bytes: [u8]) {
  @watcher.add(bytes)
  @total_bytes += bytes.size
  for byte in bytes {
    if @newlines < @max_lines and @kept.size / bytes_per_line < @max_lines { @kept.push(byte) }
    if byte == '\n' { @newlines += 1 }
    @ends_mid_line = byte != '\n'
  }
}

pub fn Recording.is_whole(self) -> Bool { @kept.size == @total_bytes }

// These two cover all that went through, and not just what was kept.
pub fn Recording.line_count(self) -> Size {
  @newlines + if @ends_mid_line { 1 } else { 0 }
}

pub fn Recording.has_target(self) -> Bool { @watcher.has_seen_line() }
