#!/bin/sh
# Shrinks 5,000 lines to one record, where the pipeline reads several lines at a time.
. "$(dirname "$0")/helpers.sh"

# One record is enough, though each trial of xargs starts up to a thousand processes.
seq 5000 > numbers
expect_exit 0 --timeout 2m --trials 250 --line '2501 2502 2503 2504 2505' 'xargs -n5' numbers
expect_text out '(lines 2501-2505 of the input)'
expect_exit 0 --line 4998 "awk 'NR % 7 == 0'" numbers
[ "$(grep -c "^  '" out)" = 7 ] || fail "expected seven lines"
