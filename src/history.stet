// Whether bash would expand history in a line that's pasted at its prompt. It does that before it
// parses the line, by simpler rules of quoting than the shell's.

// What a line begins inside. `nested` is anything that bash may take for either kind of quotes.
pub type Quoting = unquoted | single_quotes | double_quotes | nested | here_document

pub fn is_expanded(line: [u8], quoting: Quoting) -> Bool {
  match quoting {
    :here_document => false
    :nested => [Quoting.unquoted, :single_quotes, :double_quotes].any(way => has_event(line, way))
    :unquoted | :single_quotes | :double_quotes => has_event(line, quoting)
  }
}

fn has_event(line: [u8], quoting: Quoting) -> Bool {
  // This is short for `!!:s^…`, even in single quotes.
  if line.starts_with("^") { return true }

  readline_finds_event(line, quoting, :first) and readline_finds_event(line, quoting, :second)
}

// Readline only expands a line if both of its passes find something. The first knows fewer escapes,
// and reads past the end of a line that leaves single quotes open. The second only sees one
// character after a `!`.
type Pass = first | second

const word_ends = ascii_set(" \t;&|()<>")

fn readline_finds_event(line: [u8], quoting: Quoting, pass: Pass) -> Bool {
  // It asks bash about each `!`, in case that's quoted in a substitution, as in "$(awk '!a')".
  confirmed = if quoting is :single_quotes or line.starts_with("!") {
    none
  } else {
    some(bash_marks(line))
  }

  var in_double_quotes = quoting is :double_quotes
  var at = if quoting is :single_quotes { closing_quote(line, 0) + 1 } else { 0 }
  while at < line.size {
    (before, after) = (line[..at], line[at + 1..])
    ends_quotes = in_double_quotes and after.starts_with("\"")
    match line[at] {
      '\\' if pass is :second or ends_quotes or after.first() is some('\'' | '!') => at += 1
      '"' => in_double_quotes = not in_double_quotes
      '\'' if not in_double_quotes =>
        at = closing_quote(line, at + 1, has_escapes: before.ends_with("$"))
      '#' if not in_double_quotes and (at == 0 or word_ends.has(line[at - 1])) => return false
      '!' if not ends_quotes and (confirmed?.has(at) else true) => {
        seen = if pass is :first { after } else { after.first_items(1) }
        if not has_other_meaning(before, seen) { return true }
      }
      else => {}
    }

    at += 1
  }

  pass is :first and at > line.size
}

// Where there's a `!` that bash takes to be outside single quotes. It starts afresh after each.
fn bash_marks(line: [u8]) -> Set<Int> {
  var marks = Set<Int>(), from = 0
  while first_bash_mark(line[from..]) is some(offset) {
    marks.add(from + offset)
    from += offset + 1
  }

  marks
}

fn first_bash_mark(line: [u8]) -> Size? {
  var at = 0, depth = 0, in_backquotes = false
  var in_double_quotes = false, was_in_double_quotes = false
  while at < line.size {
    match line[at] {
      '\\' => at += 1
      '"' => in_double_quotes = not in_double_quotes
      '\'' if not in_double_quotes => at = closing_quote(line, at + 1)
      '!' if not (in_double_quotes and line.get(at + 1) == '"') => return at
      '`' if in_backquotes => {
        in_backquotes = false
        in_double_quotes = was_in_double_quotes
      }
      '`' => {
        in_backquotes = true
        was_in_double_quotes = replace(edit in_double_quotes, false)
      }
      '$' | '<' | '>' if line.get(at + 1) == '(' and line.get(at + 2) != '(' => {
        depth += 1
        was_in_double_quotes = replace(edit in_double_quotes, false)
      }
      ')' if depth > 0 => {
        depth -= 1
        in_double_quotes = was_in_double_quotes
      }
      else => {}
    }

    at += 1
  }

  none
}

// Returns a place past the line's end if the single quotes go on to the next.
fn closing_quote(line: [u8], from: Int, has_escapes: Bool = false) -> Int {
  var at = from
  while at < line.size and line[at] != '\'' {
    at += if has_escapes and line[at] == '\\' { 2 } else { 1 }
  }

  at
}

// As a `!` between these has in `! true`, `!=`, `[!a]`, `${!name}` and `$!`.
fn has_other_meaning(before: [u8], after: [u8]) -> Bool {
  after.first() is none | some(' ' | '=')
    or (before.ends_with("[") and after.has(']'))
    or (before.ends_with("$\{") and after.has('}'))
    or (before.ends_with("$") and before.size > 1)
}
