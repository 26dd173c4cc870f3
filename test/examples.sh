#!/bin/sh
# Explains lines of real pipelines with the built program, $PROGRAM.
set -eu

# Runs the program, saves what it prints in the files out and err, and checks its exit code.
expect_exit() {
  expected_code=$1
  shift
  code=0
  "$PROGRAM" "$@" > out 2> err || code=$?
  if [ "$code" != "$expected_code" ]; then
    echo "$*: expected exit code $expected_code, but got $code: $(cat out err)"
    exit 1
  fi
}

expect_text() {
  grep -qF -- "$2" "$1" || { echo "expected '$2' in $1, but got: $(cat "$1")"; exit 1; }
}

# Checks the example's input, which is given as a format for printf.
expect_example() {
  printf "$1" | cmp - out
}

printf '%s\n' pear apple fig apple plum apple fig > fruit
expect_exit 0 --trim --line '2 fig' 'sort | uniq -c' fruit
expect_example 'fig\nfig\n'

# Standard input, and a stage that stops reading early.
seq 100000 | expect_exit 0 --line 100000 'sort -rn | head -n 1'
expect_example '100000\n'

# A stage that only SIGPIPE stops.
expect_exit 0 --line 'plum!' 'grep plum | xargs -r yes | head -n 1 | sed s/$/!/' fruit
expect_example 'plum\n'

expect_exit 3 --trials 3 --line 7 'wc -l' fruit

expect_exit 1 --line kiwi sort fruit
expect_text err "isn't in the pipeline's output"

expect_exit 2 --shell no-such-shell --line fig sort fruit
expect_text err "the shell didn't start"
