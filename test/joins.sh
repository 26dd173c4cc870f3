#!/bin/sh
# Finds the two rows of large tables that a missing line would be joined from.
. "$(dirname "$0")/helpers.sh"
export LC_ALL=C

# Both lines of a join are found in files of 5,000 lines, whether or not the key comes out. A line
# that's out of order makes join miss it.
seq 10001 15000 | awk '{ print $1, "item" $1 % 71, "ref" $1 }' | sed '2000s/^/9/' > orders
seq 10001 15000 | awk '{ print $1, "user" $1 % 73, "tel" $1 }' > users
for case in '13456 item37 ref13456 user24 tel13456=cat' 'item37 user24=cut -d" " -f2,4'; do
  expect_exit 0 --file orders --file users --missing "${case%=*}" "join orders users | ${case#*=}" \
    < /dev/null
  expect_text out '(line 3456 of `orders`; line 3456 of `users`)'
  expect_text out 'Add line 2000 of `orders`, and'
done

# They're found under headers too, along with that of a third file.
{ echo id item ref; cat orders; } > order_table
{ echo id user tel; cat users; } > user_table
for case in '13456 item37 ref13456 user24 tel13456=cat' 'item37 user24=cut -d" " -f2,4'; do
  printf '%s\n' name kiwi | expect_exit 0 --header --file order_table --file user_table \
    --missing "${case%=*}" "{ read title && join --header order_table user_table; } | ${case#*=}"
  expect_text out '(line 1 of the input; lines 1, 3457 of `order_table`; lines 1, 3457 of `user_table`)'
  expect_text out 'Add line 2001 of `order_table`, and'
done

# Wide tables have to be quick too, so from here on each process may use 30 seconds of CPU time.
ulimit -t 30

table() {
  awk -v seed="$1" 'BEGIN { srand(seed); for (r = 10000; r <= 15000; r++) {
    printf "%d", r; for (c = 0; c < 400; c++) printf ",%.3f", rand() * 100; print "" } }'
}

table 1 > a
table 2 > b
expect_exit 0 --timeout 2m --header --file a --file b --missing "$(join -t, a b | sed -n 3000p)" \
  'join --header -t, a b | head -n 3' < /dev/null
expect_text out '(lines 1, 3000 of `a`; lines 1, 3000 of `b`)'

# The same goes for tables of any shape: $1 rows of $2 columns, each printed by the format $3 from a
# number below $4.
check_shape() {
  for name in a b; do
    awk -v name=$name -v rows="$1" -v columns="$2" -v format=",$3" -v most="$4" 'BEGIN {
      srand(name == "a" ? 1 : 2); for (r = 1; r <= rows; r++) { printf "%d", 100000 + r
        for (c = 0; c < columns; c++) printf format, rand() * most; print "" } }' > $name
  done
  line=$(join -t, a b | tail -n 1)
  expect_exit 0 --timeout 2m --file a --file b --missing "$line" 'join -t, a b | head -n 1' \
    < /dev/null
  expect_text out "(line $1 of \`a\`; line $1 of \`b\`)"
}

check_shape 200 8000 %d 100000
check_shape 2000 400 %d 2
check_shape 2000 400 %.6f 100
check_shape 2000 100 'a-%.2f/B c:d' 1000
check_shape 50000 20 %d 100000
