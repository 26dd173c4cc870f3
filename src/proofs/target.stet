// Why a Watcher, which sees one byte at a time, agrees with splitting the whole stream into lines.
part of target

// Whether this is the state that a Watcher should be in after `stream`.
spec fn Target.is_tracked(self, stream: [u8], progress: Progress, has_found: Bool) -> Bool {
  parts = stream.parts('\n')
  has_found == (any at in 0..parts.size - 1 { @unpadded(parts[at]) == @line })
    and (progress is :line_start) == (last_part(stream).size == 0)
    and @has_matched(last_part(stream), progress)
}

spec fn last_part(stream: [u8]) -> [u8] {
  parts = stream.parts('\n')
  parts[parts.size - 1]
}

// Whether `progress` says how much of the target is in a line that starts like this.
spec fn Target.has_matched(self, start: [u8], progress: Progress) -> Bool {
  match progress.matched_size() {
    some(size) => @could_match(start) and size == min(@after_padding(start).size, @line.size)
    none => not @could_match(start)
  }
}

// Whether a line that starts like this could still turn out to be the target.
spec fn Target.could_match(self, start: [u8]) -> Bool {
  rest = @after_padding(start)
  every at in 0..rest.size {
    if at < @line.size { rest[at] == @line[at] } else { @ignores_padding and blanks.has(rest[at]) }
  }
}

spec fn Target.after_padding(self, start: [u8]) -> [u8] {
  if @ignores_padding { start.trim_start_chars(blanks) } else { start }
}

// A newline starts a part, and any other byte extends the last one.
proof fn one_more_byte(stream: [u8], byte: u8) {
  spec parts = stream.parts('\n')
  claim (stream + [byte]).parts('\n')
    == if byte == '\n' {
      parts + [[]]
    } else {
      parts[..parts.size - 1] + [last_part(stream) + [byte]]
    }

  end = stream.find_or_end('\n')
  if end < stream.size { one_more_byte(stream[end + 1..], byte) }
}

// `advance` keeps up with the line, and a line that has stopped matching never starts again.
proof fn advance_is_right(target: Target, start: [u8], byte: u8) {
  claim if target.could_match(start) {
    size = min(target.after_padding(start).size, target.line.size)
    target.has_matched(start + [byte], target.advance(size, byte))
  } else {
    not target.could_match(start + [byte])
  }
}

// A line is the target exactly if it could still match, and nothing is left to match.
proof fn whole_match_is_equal(target: Target, line: [u8]) {
  claim (target.unpadded(line) == target.line)
    == (target.could_match(line) and target.after_padding(line).size >= target.line.size)

  rest = target.after_padding(line)
  prove target.unpadded(line)
    == if target.ignores_padding { rest.trim_end_chars(blanks) } else { rest }
}
