import ./sample { all_lines }

test "headers go in their places, and only once" (is_picked: [Bool; 8], is_header: [Bool; 8]) {
  lines = all_lines(8).filter(line => is_picked[line])
  headers = all_lines(8).filter(line => is_header[line])
  expect with_headers(lines, headers)
    == all_lines(8).filter(line => is_picked[line] or is_header[line])
  expect rows_of(lines, headers)
    == all_lines(8).filter(line => is_picked[line] and not is_header[line])
}
