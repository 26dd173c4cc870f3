// Splits a shell pipeline into its stages. This reads only as much of the shell's grammar as it
// takes to tell the pipes between stages from the other uses of `|`.
import ./history { Quoting }

pub table Problem | message: Str {
  empty_stage     | "one of its stages is empty"
  unbalanced      | "a quote, a bracket or a compound command in it isn't closed"
  several_commands
    | "it has to be one pipeline, so put commands that are joined by ; & && || or a newline in \{ …; }"
  negated         | "it can't begin with !"
}

// `typed_stages` are all that's between the pipes of `text`, with any space around them.
pub type Pipeline {
  pub readonly text: Text,
  typed_stages: List<Text>,
  quoted_lines: Map<Size, Quoting>,
}

pub fn Pipeline.parse(typed: Str) -> Pipeline {
  text = trim_stage(typed)
  var scanner = Scanner { bytes: text.bytes }, typed_stages = List<Text>()
  loop {
    start = scanner.at
    scanner.skip_stage()
    typed_stages.push(text[start..scanner.at])
    if scanner.at == text.size {
      return Pipeline { text, typed_stages, quoted_lines: scanner.quoted_lines }
    }

    scanner.at += 1
  }
}

// Each stage's command, without the space around it.
pub fn Pipeline.stages(self) -> List<Text> { @typed_stages.map(stage => copy trim_stage(stage)) }

// That stage as it was typed, but spelled to mean the same with no pipe before it. After a pipe,
// `time` is an ordinary command, and a backslash keeps it one.
pub fn Pipeline.standalone_stage(self, at: Size) -> Text {
  stage = @typed_stages[at]
  if at > 0 and find_leading_time(stage) is some(time) { return "{stage[..time]}\\{stage[time..]}" }

  stage
}

pub fn Pipeline.can_follow_a_pipe(self) -> Bool { find_leading_time(@text) is none }

// In bash, `time` is only a reserved word at the start of a pipeline.
fn find_leading_time(command: Str) -> Size? {
  var scanner = Scanner { bytes: command.bytes }
  scanner.skip_blank_lines()
  if first_word(command.bytes[scanner.at..]) == "time".bytes { scanner.at } else { none }
}

// Whether bash would expand history in it, if it were pasted at a prompt.
pub fn Pipeline.expands_history(self) -> Bool {
  var start = 0
  for line in @text.bytes.split('\n') {
    if history.is_expanded(line, @quoted_lines.get(start) else :unquoted) { return true }
    start += line.size + 1
  }

  false
}

// Whether it has `$name`, `${name…}` or `${#name}`, even where that's quoted.
pub fn Pipeline.expands(self, name: Str) -> Bool {
  @text.split('$').list()[1..].any(rest => {
    after = rest.trim_prefix("\{").trim_prefix("#").strip_prefix(name) else return false
    not (after.get(0) is some(byte) and (byte.is_letter() or byte.is_digit() or byte == '_'))
  })
}

// To the shell, any other space is part of a word, as a carriage return is in `tr -d ^M`.
const shell_spaces = ascii_set(" \t\n")

// A space after a backslash is part of a word too, as in `cut -d\ `.
fn trim_stage(stage: Str) -> Str {
  trimmed = stage.trim_chars(shell_spaces)
  if trimmed.ends_with("\\") { stage.trim_start_chars(shell_spaces) } else { trimmed }
}

// The parts of a command in which a `|` doesn't end the stage.
table Nesting   | opener: Str | closer: Str {
  subshell      | "("         | ")"
  substitution  | "$("        | ")"
  parameter     | "$\{"       | "}"
  double_quotes | "\""        | "\""
  group         | "\{"        | "}"
  if_command    | "if"        | "fi"
  case_command  | "case"      | "esac"
  for_loop      | "for"       | "done"
  while_loop    | "while"     | "done"
  until_loop    | "until"     | "done"
}

// The shell only treats a word such as `done` specially at the start of a command.
type WordState = command_start | between_words | in_word

const word_ends = ascii_set(" \t\n;&|()<>")

// Its text begins on the next line, and ends with a line that's just `delimiter`.
type HereDocument { delimiter: List<u8>, strips_tabs: Bool }

type Scanner {
  bytes: [u8],
  at: Size = 0,
  open: List<Nesting> = [],
  word_state: WordState = :command_start,
  here_documents: List<HereDocument> = [],   // those that were opened on this line of the stage
  quoted_lines: Map<Size, Quoting> = Map(),  // those that begin inside something, by their offsets
}

// Moves to the pipe that ends this stage, or to the end of the text.
fn Scanner.skip_stage(edit self) {
  @word_state = :command_start
  @here_documents.clear()
  @skip_blank_lines()
  start = @at
  if first_word(@bytes[@at..]) == "!".bytes { fail Problem.negated }

  while @at < @bytes.size {
    if @open.is_empty() {
      if @is_at("||") or @is_at(";") or @is_at("&") { fail Problem.several_commands }
      if @is_at("|") { break }
      if @is_at("\n") {
        @skip_blank_lines()
        if @at < @bytes.size { fail Problem.several_commands }
        break
      }
    }

    if @open.last() is some(:double_quotes | :parameter) { @step_in_word() } else { @step() }
  }

  if not @open.is_empty() { fail Problem.unbalanced }
  if @at == start { fail Problem.empty_stage }
}

fn Scanner.skip_blank_lines(edit self) {
  loop {
    if @is_at("#") { @skip_comment() }
    if not (@skip(" ") or @skip("\t") or @skip("\n") or @skip("\\\n")) { return }
  }
}

fn Scanner.skip_comment(edit self) { @at += @bytes[@at..].find_or_end('\n') }

// Moves past one piece of a command.
fn Scanner.step(edit self) {
  if @skip("\\\n") {
    @note_line_if_quoted()
  } else if @skip(" ") or @skip("\t") {
    if @word_state is :in_word { @word_state = :between_words }
  } else if @is_at("#") and @word_state is not :in_word {
    @skip_comment()
  } else if @is_at("<<") and not @is_at("<<<") {
    @open_here_document()
  } else if ["<<<", ">|", ">&", "<&", "<", ">"].any(redirection => @skip(redirection)) {
    @word_state = :between_words
  } else if @skip("\n") {
    for document in replace(edit @here_documents, []) { @skip_here_document(document) }
    @note_line_if_quoted()
    @word_state = :command_start
  } else if [";", "&", "|"].any(separator => @skip(separator)) {
    @word_state = :command_start
  } else if @skip("(") {
    @open.push(:subshell)
    @word_state = :command_start
  } else if @skip(")") {
    @close_parenthesis()
  } else if not (@word_state is :command_start and @skip_reserved_word()) {
    @word_state = :in_word
    @step_in_word()
  }
}

// A line of a command may still be inside quotes, as in "$(…)".
fn Scanner.note_line_if_quoted(edit self) {
  if @open.has(:double_quotes) { @quoted_lines[@at] = :nested }
}

// Moves past `<<` or `<<-`. The delimiter is left to be read like any other word.
fn Scanner.open_here_document(edit self) {
  @at += 2
  strips_tabs = @skip("-")
  delimiter = unquoted_word(@bytes[@at..].trim_start_chars(shell_spaces))
  if not delimiter.is_empty() {
    @here_documents.push(HereDocument { delimiter, strips_tabs })
  }

  @word_state = :between_words
}

// The word that `text` begins with, without its quotes and backslashes.
fn unquoted_word(text: [u8]) -> List<u8> {
  var word = List<u8>(), quote: u8? = none
  for byte in text {
    if quote is some(closer) {
      if byte == closer { quote = none } else { word.push(byte) }
    } else if byte is '\'' | '"' {
      quote = byte
    } else if word_ends.has(byte) {
      break
    } else if byte != '\\' {
      word.push(byte)
    }
  }

  word
}

// Stays put if no line ends the document, since that `<<` was then a shift, as in $((1 << 2)).
fn Scanner.skip_here_document(edit self, document: HereDocument) {
  var end = @at, starts = List<Size>()
  for line in @bytes[@at..].split('\n') {
    starts.push(end)
    end = min(end + line.size + 1, @bytes.size)
    unindented = if document.strips_tabs { line.trim_start_chars("\t") } else { line }
    if unindented == document.delimiter {
      for start in starts { @quoted_lines[start] = :here_document }
      @at = end
      return
    }
  }
}

fn Scanner.close_parenthesis(edit self) {
  innermost = @open.last() else fail Problem.unbalanced
  @word_state = if innermost is :substitution { :in_word } else { :command_start }
  if innermost is :case_command { return }  // It ends a pattern.
  if innermost.closer != ")" { fail Problem.unbalanced }
  _ = @open.pop()
}

fn Scanner.skip_reserved_word(edit self) -> Bool {
  rest = @bytes[@at..]
  word = first_word(rest)
  if @open.last()?.closer.bytes == word {
    _ = @open.pop()
  } else if compound_opened_by(word) is some(compound) and not is_pattern(rest[word.size..]) {
    @open.push(compound)
    if compound is :for_loop | :case_command { @word_state = :between_words }
  } else if not ["then", "else", "elif", "do", "!"].any(other => other.bytes == word) {
    return false
  }

  @at += word.size
  true
}

// Quotes mean nothing here, since a reserved word has none.
fn first_word(text: [u8]) -> [u8] {
  end = text.find_in(word_ends) else return text
  if text[..end + 1].ends_with("\\\n") { text[..end - 1] } else { text[..end] }
}

fn compound_opened_by(word: [u8]) -> Nesting? {
  compounds: [Nesting] = [:group, :if_command, :case_command, :for_loop, :while_loop, :until_loop]
  compounds.first_where(compound => compound.opener.bytes == word)
}

// Whether the word before `rest` is a pattern of a case command, as `if` is in `if|for) echo word`.
fn is_pattern(rest: [u8]) -> Bool { rest.starts_with(")") or rest.starts_with("|") }

// Moves past one character of a word, one quotation, or the start or end of a nested part.
fn Scanner.step_in_word(edit self) {
  is_in_quotes = @is_in_double_quotes()
  if @open.last() is some(innermost)
      and innermost is :double_quotes | :parameter
      and @skip(innermost.closer) {
    _ = @open.pop()
    @word_state = :in_word
  } else if @skip("$(") {
    @open.push(:substitution)
    @word_state = :command_start
  } else if @skip("$\{") {
    @open.push(:parameter)
  } else if @skip("\"") {
    @open.push(:double_quotes)
  } else if @skip("`") {
    @skip_past("`", :nested, has_escapes: true)
  } else if not is_in_quotes and @skip("$'") {
    @skip_past("'", :single_quotes, has_escapes: true)
  } else if not is_in_quotes and @skip("'") {
    @skip_past("'", :single_quotes, has_escapes: false)
  } else {
    @skip_character(
      if @open.last() is some(:double_quotes) { :double_quotes } else { :nested },
      has_escapes: true,
    )
  }
}

fn Scanner.is_in_double_quotes(self) -> Bool {
  @open.last_where(nesting => nesting is not :parameter) is some(:double_quotes)
}

fn Scanner.skip_past(edit self, closer: Str, quoting: Quoting, has_escapes: Bool) {
  while not @skip(closer) { @skip_character(quoting, has_escapes) }
}

fn Scanner.skip_character(edit self, quoting: Quoting, has_escapes: Bool) {
  if has_escapes { _ = @skip("\\") }
  if @at == @bytes.size { fail Problem.unbalanced }
  if @is_at("\n") { @quoted_lines[@at + 1] = quoting }
  @at += 1
}

fn Scanner.is_at(self, text: Str) -> Bool { @bytes[@at..].starts_with(text) }

fn Scanner.skip(edit self, text: Str) -> Bool {
  if not @is_at(text) { return false }
  @at += text.size
  true
}
