import shlex

test "only text that can be seen is plain" {
  expect is_plain(each("", "a b\n\n é\\\n", "a"))
  expect not is_plain(each("a\tb\n", "a\r\n", "a \n", "a\u{a0}b", "\u{feff}a", "\u{1b}[1m"))
  expect not is_plain([0xff])
}

test "a character that looks like nothing is shown as an escape" {
  unseen = each("\u{fe0f}", "\u{34f}", "\u{180e}", "\u{206a}", "\u{3164}", "\u{fff9}", "\u{e0041}")
  expect not is_plain("ok{unseen}\n") and escaped("ok{unseen}").bytes.is_ascii()
  expect is_plain("e\u{301} 日本語 हिन्दी ❤\n")
}

test "escapes show what can't be seen" {
  expect escaped("a\t\\é\r") == `a\t\\é\r`
  expect escaped("a b  ") == `a b \x20`
  expect escaped(concat(["\u{a0}", [0, 0xff]])) == `\xc2\xa0\x00\xff`
}

test "the command has escapes only if it needs them" {
  expect printf_command("") == "printf ''"
  expect printf_command("a b\n\n-\\%\n") == "printf '%s\\n' \\\n  'a b' \\\n  '' \\\n  '-\\%'"
  expect printf_command("a\r\nb") == "printf '%b' \\\n  'a\\r\\n' \\\n  'b'"
}

// What POSIX says that printf does with an argument for %b.
fn expand(argument: [u8]) -> List<u8> {
  (before, some(rest)) = argument.cut('\\') else return argument
  if rest[0] == '0' {
    code = rest[1..4].parse_digits(8) else panic("an octal escape has three digits")
    return concat([before, [u8(code)], expand(rest[4..])])
  }

  byte = "\\\t\r\n"[`\trn`.find(rest[0]) else panic("an unknown escape")]
  concat([before, [byte], expand(rest[1..])])
}

test "the command prints the bytes that it was made from" (parts: List<u8?>) {
  bytes: List<u8> = parts.map(part => part else '\n')
  words = shlex.split(printf_command(bytes)) else panic("a quote is left open")
  var printed = List<u8>()
  for word in words[2..] {
    printed.extend(if words[1] == "%b" { expand(word) } else { concat([word, "\n"]) })
  }

  expect printed == bytes
}
