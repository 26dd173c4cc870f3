// The little Markdown that a walkthrough needs. Any text can go in, even if it has backticks.

// `text` has no newline at its end.
pub fn code_block(language: Str, text: Str) -> Text {
  fence = "`".repeat(max(3, longest_backtick_run(text) + 1))
  "{fence}{language}\n{text}\n{fence}"
}

// `text` is one line.
pub fn inline_code(text: Str) -> Text {
  ticks = "`".repeat(longest_backtick_run(text) + 1)
  if text.has('`') { "{ticks} {text} {ticks}" } else { "{ticks}{text}{ticks}" }
}

fn longest_backtick_run(text: Str) -> Size {
  var longest = 0, run = 0
  for byte in text.bytes {
    run = if byte == '`' { run + 1 } else { 0 }
    longest = max(longest, run)
  }

  longest
}

expect code_block("sh", "a") == "```sh\na\n```"
expect code_block("text", "```") == "````text\n```\n````"
expect inline_code("a") == "`a`" and inline_code("a `b`") == "`` a `b` ``"
