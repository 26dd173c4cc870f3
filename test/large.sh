#!/bin/sh
# Asks each kind of question about a million lines.
. "$(dirname "$0")/helpers.sh"
export LC_ALL=C

seq 1000000 | awk '{ print "user" $1 % 1000, "page" $1 }' > log

expect_exit 0 --timeout 2m --line page654321 "cut -d' ' -f2" log
expect_text out '(line 654321 of the input)'

expect_exit 0 --timeout 2m --trim --missing '3 user17' "cut -d' ' -f1 | sort | uniq -c" log
expect_text out '(lines 17, 1017, 2017 of the input)'
expect_text out 'Add line 3017 of the input'

# The whole input is run with taps, to see where it loses the line.
expect_exit 4 --timeout 2m --missing page654321 --from 654321 \
  "cut -d' ' -f2 | sed p | sort | sed 1,2d | uniq -u" log
expect_text out 'With the whole input, the line is lost at stage 5.'

# A header over the million lines.
{ echo user page; cat log; } > log_table
expect_exit 0 --timeout 2m --header --trim --missing '3 user17' \
  "tail -n +2 | cut -d' ' -f1 | sort | uniq -c" log_table
expect_text out '(lines 1, 18, 1018, 2018 of the input)'
expect_text out 'Add line 3018 of the input'

# The million lines are a file, and a line of another suppresses what's joined to one of them.
seq 0 999 | sed 's/.*/user& name&/' > names
printf '%s\n' kiwi page654321 lime > banned
expect_exit 0 --timeout 2m --file names --file log --file banned --missing 'page654321 name321' \
  "awk 'FILENAME == \"names\" { name[\$1] = \$2; next } { print \$2, name[\$1] }' names log |
  grep -vFf banned" < /dev/null
expect_text out '(line 322 of `names`; line 654321 of `log`)'
expect_text out 'Add line 2 of `banned`, and'

# Far more passes between the stages than a pipe holds, or than the walkthrough shows.
echo 2000000 | expect_exit 0 --timeout 2m --line 2000000 'xargs -r seq | cat | tail -n 1'
expect_text out 'It writes 2,000,000 lines, of which only the start is shown.'
[ "$(wc -l < out)" -lt 200 ]
