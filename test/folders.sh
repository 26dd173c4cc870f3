#!/bin/sh
# Checks the folder that each run gets with --file, with real processes.
set -eu
export TOP="$PWD" TMPDIR="$PWD/scratch"
mkdir mine scratch
cd mine
printf '%s\n' a x b > one
printf '%s\n' c d > two

fail() { echo "$1: $(cat ../out ../err)"; exit 1; }

expect_tidy() {
  [ -z "$(ls -A "$TMPDIR")" ] || fail "$1: a folder was left behind"
  [ "$(echo * $(cat one two))" = 'one two a x b c d' ] || fail "$1: my files changed"
}

# Runs the program with both files and the other arguments, and expects the exit code $1.
wrapper=
expect_exit() {
  expected_code=$1
  shift
  code=0
  $wrapper "$PROGRAM" --file one --file two "$@" < /dev/null > ../out 2> ../err || code=$?
  [ "$code" = "$expected_code" ] || fail "$*: exit code $code"
  expect_tidy "$*"
}

# Each run notes where it starts and what's there, and then spoils that. These cover trials at the
# same time, the confirming runs, and both kinds of tapped run of the whole input.
spoil='{ echo "$(pwd -P)" $(ls -A) >> "$TOP/runs"; cat one; echo x > one; rm two; mkdir made; }'
expect_exit 0 --line x "$spoil"
expect_exit 0 --missing x "$spoil | head -n 1"
expect_exit 4 --missing x "$spoil | grep -v x"
expect_exit 1 --line y "$spoil"
scratch=$(cd "$TMPDIR" && pwd -P)
! grep -v "^$scratch/[^/]* one two\$" ../runs || fail "a run didn't start with just the files"
[ -z "$(sort ../runs | uniq -d)" ] || fail "two runs had the same folder"

# The stages of a run share its folder.
expect_exit 0 --line x 'cp one copy | { cat; cat copy; }'

expect_exit 1 --timeout 1s --line x '{ trap "" TERM; while :; do : > busy; done; }'
expect_exit 0 --line x '{ cat one; rm -r "$PWD"; }'

# Root can remove anything, unless it gives up that right.
wrapper='setpriv --bounding-set=-dac_override,-dac_read_search'
$wrapper true 2> /dev/null || wrapper=
lock='mkdir -p a/b; : > a/b/c; ln -s "$TOP/mine" a/link; chmod 0 a/b; chmod 500 a .'
mode=$(stat -c %a .)
expect_exit 0 --line x "{ cat one; $lock; }"
expect_exit 1 --timeout 1s --line x "{ $lock; sleep 100; }"
[ "$(stat -c %a .)" = "$mode" ] || fail "a link was followed out of the folder"

# Sends each signal to a run with the other arguments, once $1 processes are lingering.
linger='{ trap "" TERM; echo >> "$TOP/lingering"; sleep 100; }'
interrupt() {
  count=$1
  shift
  for signal_and_code in TERM:143 HUP:129 INT:130; do
    : > ../lingering
    : > ../runs
    # A shell would have its background job ignore SIGINT.
    $wrapper env --default-signal=INT "$PROGRAM" --timeout 1m --file one --file two "$@" \
      < /dev/null > ../out 2> ../err &
    until [ "$(wc -l < ../lingering)" -ge "$count" ]; do sleep 0.05; done
    kill -s "${signal_and_code%:*}" $!
    code=0
    wait $! 2> /dev/null || code=$?
    [ "$code" = "${signal_and_code#*:}" ] || fail "$signal_and_code gave exit code $code"
    expect_tidy "$signal_and_code"
  done
}

# In the first trial, in two trials at once, and in a tapped run with many stages to stop.
interrupt 1 --line x "{ $lock; $linger; }"
interrupt 2 --line x "{ [ \$(cat one two | wc -l) = 5 ] || $linger; echo x; }"
stage="{ cat; [ \$(wc -l < \"\$TOP/runs\") -lt 2 ] || { exec >&-; $linger; }; }"
interrupt 15 --line x "echo >> \"\$TOP/runs\"$(for _ in $(seq 15); do printf ' | %s' "$stage"; done)"

# A shell is found from my folder, and a file may be a link to anywhere.
ln -s "$(command -v sh)" ../shell
expect_exit 0 --shell ../shell --line x 'cat one'
cd ..
ln -s /etc/passwd link
"$PROGRAM" --file link --line "$(head -n 1 link)" 'cat link' link > out
cd mine

# There's no other place to run.
wrapper="env TMPDIR=$TOP/nowhere"
expect_exit 2 --line x 'cat one'
grep -q nowhere ../err || fail "it doesn't say which folder is missing"
