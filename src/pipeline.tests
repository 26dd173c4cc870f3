// Each of these is a single stage.
const stages: List<Text> = [
  "sort",
  "grep -E 'a|b' \"c|d\" e\\|f é",
  "awk -F'|' '\{ print \"it\" | \"cat\"; }'",
  "echo \"it's\" 'a \"' \"\\\"|\" '\\'",
  "echo $(a | b; c) `a | b` $((1 | 2)) \"$(a \")\" | b)\"",
  "echo $\{a:-|} \"$\{a:-it's}\" $\{#a} $\{a:-'}|'} $# a#b $(a)#b",
  "grep $'\\'|'",
  "cat 2>&1 >| out <&0",
  "(a | b; c)",
  "\{ a | b && c; }",
  "\{ \{ a; } }",
  "diff - <(a | b)",
  "while read x; do echo $x done | rev; done",
  "until a; do for done in if; do b | c; done; done",
  "if a | b; then \{ c; }; elif d; then e; else if f; then g; fi; fi",
  "case $x in a|b) c | d;; (e) f;; if|for) \{ g; };; esac",
  "echo $(case a in a) b | c;; esac)",
  "\{ echo $((1 << 2)) $((a<<b)); cat <<< b\n c; }",
  "\{ while a $((1 << (b))); do\n c; done\n\n}",
  "xargs -I \{} echo \{} if \{ while",
  "\{ a # it's | not\n b; }",
  "# it's | not\nsort",
]

test "any two stages are split at the pipe between them" {
  first = stages[each(0..stages.size)]
  for second in stages {
    for pipe in ["|", " | ", " |\n  "] {
      expect Pipeline.parse("{first}{pipe}{second}").stages() == [first, second]
    }
  }
}

test "comments and continued lines stay with their stages" {
  expect Pipeline.parse("a # b | c\n\n# d\n").stages() == ["a # b | c\n\n# d"]
  expect Pipeline.parse("a \\\n| b | \\\n c").stages() == ["a \\\n", "b", "\\\n c"]
  expect Pipeline.parse("cut -d\\ | b").stages() == ["cut -d\\ ", "b"]
}

test "a carriage return or a form feed is part of a word, even at the end of a stage" {
  word = each("\r", "\u{c}")
  pipeline = Pipeline.parse(" tr -d {word} | grep {word}\n")
  expect pipeline.stages() == ["tr -d {word}", "grep {word}"]
  expect pipeline.text == "tr -d {word} | grep {word}"
}

test "a script in a here-document isn't read as shell" {
  stage = "\{ python3 /dev/fd/3 3<<'EOF'\nfor line in open(0): print(line)  # it's Python\nEOF\n}"
  expect Pipeline.parse("{stage} | sort").stages() == [stage, "sort"]
}

test "anything but one whole pipeline is refused" {
  for text in ["a; b | c", "a && b", "a || b", "a &", "a\nb", "a |& b"] {
    expect Pipeline.parse(text) fails :several_commands
  }

  for text in ["", " # a", "a |", "| a", "a | | b"] {
    expect Pipeline.parse(text) fails :empty_stage
  }

  for text in ["a '", "a \"", "a `", "a $(b", "a )", "\{ a }", "if a; then b; done", "a \\"] {
    expect Pipeline.parse(text) fails :unbalanced
  }

  expect Pipeline.parse(each("! a | b", "!\ta", "!(a)", "!\\\n a")) fails :negated
  expect Pipeline.parse("!a | b").stages() == ["!a", "b"]
}

const pieces: List<Text> = [
  "|",
  " ",
  "a",
  "é",
  "'",
  "\"",
  "\\",
  "$",
  "(",
  ")",
  "\{",
  "}",
  "#",
  "\n",
  ";",
  "if",
  "fi",
  "`",
]

test "any text at all can be in a here-document" (choices: List<u8>) {
  body = choices.map(choice => pieces[Int(choice) % pieces.size]).join("")
  (opening, closing) = each(
    ("<<END", "END"),
    ("3<< 'E ND' 2>&1", "E ND"),
    ("<<-\"END\" # it's", "\t\tEND"),
    ("<<\\END; b <<TWO | c", "END\n'\nTWO"),
  )
  (before, after) = each(("\{ a ", "}"), ("a \"$(cat ", ")\""), ("while a; do b ", "done"))
  stage = "{before}{opening}\n{body}\n{closing}\n{after}"
  expect Pipeline.parse("{stage} | {stage}").stages() == [stage, stage]
}

test "any text is refused, or split with nothing lost" (choices: List<u8>) {
  text = choices.map(choice => pieces[Int(choice) % pieces.size]).join("")
  pipeline = Pipeline.parse(text) catch _ { return }
  expect pipeline.stages().join("|").words().list().join("") == text.words().list().join("")
}

test "a variable is only expanded by its whole name" {
  expect Pipeline.parse(each(`echo $dir`, `a $b "$dir/c"`, `a ${dir:-b}`, `a ${#dir}`))
    .expands("dir")
  expect not Pipeline.parse(each("dir", "mkdir dir", `a $dirs $dir_ ${dir2} $`)).expands("dir")
}

test "history is only expanded where bash would" {
  expect Pipeline.parse(each(`sed "/a/!d"`, `sed 1!d`, `echo "'!a'"`, "grep 'a\n^b'"))
    .expands_history()
  expect not Pipeline.parse(
    each(`awk '!seen[$0]++'`, "awk '\n!a'", `awk "a != 1"`, `echo "a!"`, `ls [!a]`, `sed 1\!d`)
  ).expands_history()
}

// Bash only expands this if what's left in its memory from an earlier line has a `!`.
test "a pattern's ! isn't safe on a line that leaves single quotes open" {
  expect Pipeline.parse("echo [!a]'\n'").expands_history()
}
