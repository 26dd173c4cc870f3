test "the script is the one in script_for's comment" {
  expect script_for(Pipeline.parse("sort | uniq"), ["A", "B"])
    == [
      `exec <A/3 >B/1;`,
      `(exec >A/4 2>&1; trap 'echo $? ${BASH_VERSION+bash}' EXIT;`,
      `(trap - EXIT; echo >A/0; sort ) <A/3 >A/1 2>A/2) |`,
      `(exec >B/4 2>&1; trap 'echo $? ${BASH_VERSION+bash}' EXIT;`,
      `(trap - EXIT; echo >B/0;  uniq) <B/3 >B/1 2>B/2)`,
    ].join(" ")
}

test "a report ends with the exit code" {
  expect parse_exit(each("3\n", "3 bash\n")) == Exit { status: :exited(3) }
  expect parse_exit(each("141\n", "141 bash\n")) == Exit { status: :exited(141) }
  expect parse_exit(each("", "\n", "13", "Killed\n")) is none
}

test "a stage that's killed keeps dash's notice, but not bash's" {
  expect parse_exit("Killed\n137\n") == Exit { status: :exited(137), notice: "Killed\n".bytes }
  expect parse_exit("bash: line 1: 7 Killed ( exec\n)\n137 bash\n") == Exit { status: :killed(9) }
}
