#!/bin/sh
# Finds a joined line in large tables. Each process may use 30 seconds of CPU time.
set -eu
export LC_ALL=C
ulimit -t 30

table() {
  awk -v seed="$1" 'BEGIN { srand(seed); for (r = 10000; r <= 15000; r++) {
    printf "%d", r; for (c = 0; c < 400; c++) printf ",%.3f", rand() * 100; print "" } }'
}

table 1 > a
table 2 > b
"$PROGRAM" --timeout 2m --header --file a --file b --missing "$(join -t, a b | sed -n 3000p)" \
  'join --header -t, a b | head -n 3' < /dev/null > out
grep -F '(lines 1, 3000 of `a`; lines 1, 3000 of `b`)' out

# The same goes for tables of any shape: $1 rows of $2 columns, each printed by the format $3 from a
# number below $4.
check_shape() {
  for name in a b; do
    awk -v name=$name -v rows="$1" -v columns="$2" -v format=",$3" -v most="$4" 'BEGIN {
      srand(name == "a" ? 1 : 2); for (r = 1; r <= rows; r++) { printf "%d", 100000 + r
        for (c = 0; c < columns; c++) printf format, rand() * most; print "" } }' > $name
  done
  line=$(join -t, a b | tail -n 1)
  "$PROGRAM" --timeout 2m --file a --file b --missing "$line" 'join -t, a b | head -n 1' \
    < /dev/null > out
  grep -F "(line $1 of \`a\`; line $1 of \`b\`)" out
}

check_shape 200 8000 %d 100000
check_shape 2000 400 %d 2
check_shape 2000 400 %.6f 100
check_shape 2000 100 'a-%.2f/B c:d' 1000
check_shape 50000 20 %d 100000
