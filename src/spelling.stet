// Writes bytes as text that survives being posted. A forum drops or changes tabs, carriage returns
// and invisible characters, and those are often what the puzzle is about.
import unicode

// Whether a block of code keeps every byte as it is.
pub fn can_be_posted(bytes: [u8]) -> Bool { bytes.split('\n').all(line => is_printable(line)) }

// Whether every byte can also be seen there.
pub fn is_plain(bytes: [u8]) -> Bool {
  can_be_posted(bytes) and not bytes.split('\n').any(line => line.ends_with(" "))
}

// For people to read: one line, with escapes such as \t and \xff. A space at its end is \x20.
pub fn escaped(line: [u8]) -> Text {
  body = line.strip_suffix(" ") else return escape(line, :hex)
  escape(body, :hex) + `\x20`
}

// A shell command that prints exactly these bytes, with one argument for each line.
pub fn printf_command(bytes: [u8]) -> Text {
  if bytes.is_empty() { return "printf ''" }
  if bytes.ends_with("\n") and can_be_posted(bytes) {
    return printf(`%s\n`, lines_of(bytes).map(line => line.utf8_lossy()))
  }

  printf_with_escapes(bytes)
}

// A shell command that does what `script` does, and can be posted whatever bytes that has.
pub fn eval_command(script: [u8]) -> Text {
  // $(…) drops a newline at the end, which would leave the backslash of a continued line bare.
  padded = concat([script, if script.ends_with("\n") { " " } else { "" }])
  "eval \"$({printf_with_escapes(padded)})\""
}

fn printf_with_escapes(bytes: [u8]) -> Text {
  lines = lines_of(bytes)
  var arguments = lines.map(line => escape(line, :octal) + `\n`)
  if not bytes.ends_with("\n") {
    arguments[lines.size - 1] = escape(lines[lines.size - 1], :octal)
  }

  printf("%b", arguments)
}

fn printf(format: Str, arguments: [Text]) -> Text {
  var command = "printf '{format}'"
  for argument in arguments { command.add(" \\\n  {quoted(argument)}") }
  command
}

// shlex.quote would put each backslash outside the quotes, which makes escapes hard to read.
pub fn quoted(word: Str) -> Text { "'{word.replace("'", `'\''`)}'" }

// The lines without their newlines. Carriage returns stay.
pub fn lines_of(bytes: [u8]) -> List<[u8]> {
  if bytes.is_empty() { return [] }
  (bytes.strip_suffix("\n") else bytes).split('\n').list()
}

pub fn is_printable(line: [u8]) -> Bool {
  text = line.utf8() else return false
  text.chars.all(char => is_visible(char))
}

// Leaves out control characters, spaces other than ASCII's, characters of no width, and those for
// private use, some of which stand for raw bytes when the page is written.
fn is_visible(char: Char) -> Bool {
  unicode.is_printable(char) and not unicode.is_default_ignorable(char)
}

// Hex is easier to read, but POSIX's printf only knows octal.
type Radix = hex | octal

fn escape(line: [u8], radix: Radix) -> Text {
  var text = "", at = 0
  while at < line.size {
    if line.decode_char(at) is some((char, size)) and char != '\\' and is_visible(char) {
      text.push_char(char)
      at += size
    } else {
      text.add(escape_byte(line[at], radix))
      at += 1
    }
  }

  text
}

fn escape_byte(byte: u8, radix: Radix) -> Text {
  match byte {
    '\\' => `\\`
    '\t' => `\t`
    '\r' => `\r`
    else => if radix is :hex { "\\x{Int(byte).hex(2)}" } else { "\\0{Int(byte).to_radix(8, 3)}" }
  }
}
