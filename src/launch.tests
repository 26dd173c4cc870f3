test "a report ends with the exit code" {
  expect parse_exit(each("3\n", "3 bash\n")) == Exit { status: :exited(3) }
  expect parse_exit(each("141\n", "141 bash\n")) == Exit { status: :exited(141) }
  expect parse_exit(each("", "\n", "13", "Killed\n")) is none
}

test "a stage that's killed keeps dash's notice, but not bash's" {
  expect parse_exit("Killed\n137\n") == Exit { status: :exited(137), notice: "Killed\n".bytes }
  expect parse_exit("bash: line 1: 7 Killed ( exec\n)\n137 bash\n") == Exit { status: :killed(9) }
}
