#!/bin/sh
# Finds small examples in a million lines.
set -eu

seq 1000000 | awk '{ print "user" $1 % 1000, "page" $1 }' > log

"$PROGRAM" --timeout 2m --line page654321 "cut -d' ' -f2" log > out
grep -F '(line 654321 of the input)' out

"$PROGRAM" --timeout 2m --trim --missing '3 user17' "cut -d' ' -f1 | sort | uniq -c" log > out
grep -F '(lines 17, 1017, 2017 of the input)' out
grep -F 'Add line 3017 of the input' out

# The whole input is run with taps, to see where it loses the line.
code=0
"$PROGRAM" --timeout 2m --missing page654321 --from 654321 \
  "cut -d' ' -f2 | sed p | sort | sed 1,2d | uniq -u" log > out || code=$?
[ "$code" = 4 ]
grep -F 'With the whole input, the line is lost at stage 5.' out

# Far more passes between the stages than a pipe holds, or than the walkthrough shows.
echo 2000000 | "$PROGRAM" --timeout 2m --line 2000000 'xargs -r seq | cat | tail -n 1' > out
grep -F 'It writes 2,000,000 lines, of which only the start is shown.' out
[ "$(wc -l < out)" -lt 200 ]
