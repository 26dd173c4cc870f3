// What went through one pipe. Only the start is kept, since a stage such as `yes` never stops.
import xxh { Xxh64, xxh64_spec }
import ./target { Target, Watcher }

// Room for each line that's kept, on average.
const bytes_per_line = 1024

pub type Recording {
  pub readonly kept: List<u8> = [],
  max_lines: Int,
  total_bytes: Size = 0,
  newlines: Size = 0,
  ends_mid_line: Bool = false,
  hash: Xxh64 = Xxh64.new(),
  pub readonly watcher: Watcher,
}
  // What's shown is the start of what went through, and the counts are of all of it.
  claim @kept.is_prefix_of(@watcher.stream) and @total_bytes == @watcher.stream.size
  claim @newlines == @watcher.stream.count_of('\n')
  claim @ends_mid_line == (@total_bytes > 0 and @watcher.stream[@total_bytes - 1] != '\n')
  claim @hash.is_after_add(Xxh64.new(), @watcher.stream)
  // Nothing is left out while there's room for it.
  claim @kept.size == @total_bytes or not has_room(@max_lines, @newlines, @kept.size)

fn has_room(max_lines: Int, newlines: Size, kept_bytes: Size) -> Bool {
  newlines < max_lines and kept_bytes / bytes_per_line < max_lines
}

pub fn Recording.new(target: Target, max_lines: Int) -> Recording {
  claim result.watcher.target == target and result.watcher.stream.size == 0

  Recording { max_lines, watcher: Watcher(target) }
}

pub fn Recording.add(edit self, bytes: [u8]) {
  claim @watcher.target == (old @watcher).target
  claim @watcher.stream == (old @watcher).stream + bytes

  spec earlier = @watcher.stream
  spec earlier_hash = @hash
  @watcher.add(bytes)
  @hash.add(bytes)
  proof xxh.adds_join64(Xxh64.new(), earlier_hash, @hash, earlier, bytes)

  @total_bytes += bytes.size
  for at, byte in bytes {
    invariant @kept.is_prefix_of(earlier + bytes[..at])
    invariant @kept.size == earlier.size + at or not has_room(@max_lines, @newlines, @kept.size)
    invariant @newlines == earlier.count_of('\n') + bytes[..at].count_of('\n')

    if has_room(@max_lines, @newlines, @kept.size) { @kept.push(byte) }
    if byte == '\n' { @newlines += 1 }
    @ends_mid_line = byte != '\n'
  }
}

pub fn Recording.is_whole(self) -> Bool {
  claim result == (@kept == @watcher.stream)

  @kept.size == @total_bytes
}

// These three cover all that went through, and not just what was kept.
pub fn Recording.line_count(self) -> Size {
  @newlines + if @ends_mid_line { 1 } else { 0 }
}

pub fn Recording.has_target(self) -> Bool {
  claim result == @watcher.target.is_a_line_of(@watcher.stream)

  @watcher.has_seen_line()
}

pub fn Recording.checksum(self) -> u64 {
  claim result == xxh64_spec(@watcher.stream, 0)

  @hash.digest()
}
