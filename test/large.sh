#!/bin/sh
# Finds small examples in a million lines.
set -eu

seq 1000000 | awk '{ print "user" $1 % 1000, "page" $1 }' > log

"$PROGRAM" --timeout 2m --line page654321 "cut -d' ' -f2" log > out
grep -F '(line 654321 of the input)' out

"$PROGRAM" --timeout 2m --trim --missing '3 user17' "cut -d' ' -f1 | sort | uniq -c" log > out
grep -F '(lines 17, 1017, 2017 of the input)' out
grep -F 'Add line 3017 of the input' out

# The whole input is run with taps, to see where it loses the line.
code=0
"$PROGRAM" --timeout 2m --missing page654321 --from 654321 \
  "cut -d' ' -f2 | sed p | sort | sed 1,2d | uniq -u" log > out || code=$?
[ "$code" = 4 ]
grep -F 'With the whole input, the line is lost at stage 5.' out

# Stage 3 would take off the key that stage 1 adds, if head didn't cut it off.
seq 50000 | sed 's/^/customer/;p' > customers
expect_loss() {
  code=0
  "$PROGRAM" --missing customer50000 --from 100000 "$1" customers > out || code=$?
  [ "$code" = 4 ]
  grep -F "$2" out
}
by_length="awk '{print length, \$0}' | sort -n"
expect_loss "$by_length | cut -d' ' -f2- | uniq -d | head -n 3" 'the line is lost at stage 5.'
expect_loss 'grep -v 50000 | sort | head -n 3' 'the line is lost at stage 1.'

# Here it's head that keeps the line from that stage.
expect_loss "$by_length | uniq -d | head -n 3 | cut -d' ' -f2-" 'may lose it elsewhere.'
expect_loss 'grep -v 50000 | sort | head -n 3 | cat' 'the line is lost at stage 1.'

# Both lines of a join are found in files of 5,000 lines, whether or not the key comes out. A line
# that's out of order makes join miss it.
export LC_ALL=C
seq 10001 15000 | awk '{ print $1, "item" $1 % 71, "ref" $1 }' | sed '2000s/^/9/' > orders
seq 10001 15000 | awk '{ print $1, "user" $1 % 73, "tel" $1 }' > users
for case in '13456 item37 ref13456 user24 tel13456=cat' 'item37 user24=cut -d" " -f2,4'; do
  "$PROGRAM" --file orders --file users --missing "${case%=*}" "join orders users | ${case#*=}" \
    < /dev/null > out
  grep -F '(line 3456 of `orders`; line 3456 of `users`)' out
  grep -F 'Add line 2000 of `orders`, and' out
done

# They're found under headers too, along with that of a third file.
{ echo id item ref; cat orders; } > order_table
{ echo id user tel; cat users; } > user_table
for case in '13456 item37 ref13456 user24 tel13456=cat' 'item37 user24=cut -d" " -f2,4'; do
  printf '%s\n' name kiwi | "$PROGRAM" --header --file order_table --file user_table \
    --missing "${case%=*}" "{ read title && join --header order_table user_table; } | ${case#*=}" > out
  grep -F '(line 1 of the input; lines 1, 3457 of `order_table`; lines 1, 3457 of `user_table`)' out
  grep -F 'Add line 2001 of `order_table`, and' out
done

# A header over the million lines.
{ echo user page; cat log; } > log_table
"$PROGRAM" --timeout 2m --header --trim --missing '3 user17' \
  "tail -n +2 | cut -d' ' -f1 | sort | uniq -c" log_table > out
grep -F '(lines 1, 18, 1018, 2018 of the input)' out
grep -F 'Add line 3018 of the input' out

# The million lines are a file, and a line of another suppresses what's joined to one of them.
seq 0 999 | sed 's/.*/user& name&/' > names
printf '%s\n' kiwi page654321 lime > banned
"$PROGRAM" --timeout 2m --file names --file log --file banned --missing 'page654321 name321' \
  "awk 'FILENAME == \"names\" { name[\$1] = \$2; next } { print \$2, name[\$1] }' names log |
  grep -vFf banned" < /dev/null > out
grep -F '(line 322 of `names`; line 654321 of `log`)' out
grep -F 'Add line 2 of `banned`, and' out

# One record is enough, though each trial of xargs starts up to a thousand processes.
seq 5000 > numbers
"$PROGRAM" --timeout 2m --trials 250 --line '2501 2502 2503 2504 2505' 'xargs -n5' numbers > out
grep -F '(lines 2501-2505 of the input)' out
"$PROGRAM" --line 4998 "awk 'NR % 7 == 0'" numbers > out
[ "$(grep -c "^  '" out)" = 7 ]

# Far more passes between the stages than a pipe holds, or than the walkthrough shows.
echo 2000000 | "$PROGRAM" --timeout 2m --line 2000000 'xargs -r seq | cat | tail -n 1' > out
grep -F 'It writes 2,000,000 lines, of which only the start is shown.' out
[ "$(wc -l < out)" -lt 200 ]
