#!/bin/sh
# Finds a joined line in large tables. Each process may use 30 seconds of CPU time.
set -eu
export LC_ALL=C
ulimit -t 30

table() {
  awk -v seed="$1" 'BEGIN { srand(seed); for (r = 10000; r <= 15000; r++) {
    printf "%d", r; for (c = 0; c < 400; c++) printf ",%.3f", rand() * 100; print "" } }'
}

table 1 > a
table 2 > b
"$PROGRAM" --timeout 2m --header --file a --file b --missing "$(join -t, a b | sed -n 3000p)" \
  'join --header -t, a b | head -n 3' < /dev/null > out
grep -F '(lines 1, 3000 of `a`; lines 1, 3000 of `b`)' out
