# What the scripts in this folder share. Each starts in an empty folder, $TOP, and tries the built
# program, $PROGRAM.
set -eu
export TOP="$PWD"

# Ends the script with the message $1, and shows the program's last run.
fail() {
  printf '%s\n' "$1" "The last run was: whyline $(cat "$TOP/arguments")"
  cat "$TOP/out" "$TOP/err"
  exit 1
}

# A command that the program is started by, if a script sets one.
wrapper=

# Runs the program. Leaves what it prints in $TOP/out and $TOP/err, and its exit code in $code.
run() {
  printf '%s\n' "$*" > "$TOP/arguments"
  code=0
  $wrapper "$PROGRAM" "$@" > "$TOP/out" 2> "$TOP/err" || code=$?
}

expect_code() { [ "$code" = "$1" ] || fail "expected exit code $1, but got $code"; }

# Runs the program on the other arguments, and expects the exit code $1.
expect_exit() {
  expected_code=$1
  shift
  run "$@"
  expect_code "$expected_code"
}

# $1 is out or err.
expect_text() { grep -qF -- "$2" "$TOP/$1" || fail "expected '$2' in $1"; }
expect_no_text() { ! grep -qF -- "$2" "$TOP/$1" || fail "didn't expect '$2' in $1"; }

# Asks with the options $1 about $line, the input file in, and the pipeline that's made of the other
# arguments, which is left in $pipeline. Its output mustn't be said to change.
run_stages() {
  options=$1
  shift
  pipeline=$(printf ' | %s' "$@")
  pipeline=${pipeline# | }
  run $options "$line" "$pipeline" in
  expect_no_text out 'Its output changed'
}

# Runs the program on the other arguments, with the printf format $2 as its input. It has to exit
# with $1, and print what this function is given. A page names its locale, so this sets one.
expect_page() {
  unset LC_ALL LC_COLLATE
  export LANG=C.UTF-8
  expected_code=$1
  printf "$2" > "$TOP/in"
  shift 2
  expect_exit "$expected_code" "$@" < "$TOP/in"
  diff - "$TOP/out" || fail "the walkthrough is different"
}

# Prints a command that counts its runs in the file runs, and does $2 from run number $1 on.
from_run() { echo "{ echo >> runs; [ \$(wc -l < runs) -lt $1 ] || $2; }"; }

# A command that notes its process in $TOP/pids, and then hangs, deaf to SIGTERM.
linger='sh -c '\''trap "" TERM; echo $$ >> "$TOP/pids"; exec sleep 100'\'

# Checks that none of those processes outlived the program.
expect_none_left() {
  for pid in $(cat "$TOP/pids"); do
    for _ in $(seq 50); do
      kill -0 "$pid" 2> /dev/null || continue 2
      sleep 0.1
    done
    fail "process $pid is still running"
  done
  rm "$TOP/pids"
}

# Sends the signal $1 to a run with the other arguments, once $2 processes are lingering. The run
# has to end by that signal, and print nothing.
interrupt() {
  signal=$1 process_count=$2
  shift 2
  printf '%s\n' "$*" > "$TOP/arguments"
  code=0
  : > "$TOP/pids"
  # A shell would have its background job ignore SIGINT.
  $wrapper env --default-signal=INT "$PROGRAM" --timeout 1m "$@" \
    < /dev/null > "$TOP/out" 2> "$TOP/err" &
  until [ "$(wc -l < "$TOP/pids")" -ge "$process_count" ]; do sleep 0.05; done
  kill -s "$signal" $!
  wait $! 2> /dev/null || code=$?
  [ "$code" -gt 128 ] && [ "$(kill -l "$code")" = "$signal" ] || fail "$signal gave exit code $code"
  [ ! -s "$TOP/out" ] || fail "an interrupted search printed an example"
}

# For checks of --file. Moves to a folder for just my files, and gives the program its own $TMPDIR.
enter_my_folder() {
  export TMPDIR="$TOP/scratch"
  mkdir "$TOP/mine" "$TMPDIR"
  cd "$TOP/mine"
}

# Runs a check, which has to leave the current folder as it was, and nothing in $TMPDIR.
tidily() {
  rm -rf "$TOP/before"
  cp -R . "$TOP/before"
  "$@"
  diff -r "$TOP/before" . || fail "my files changed"
  [ -z "$(ls -A "$TMPDIR")" ] || fail "a folder was left behind"
}

# Prints the walkthrough's posted command number $1, or else its last, as a forum would show it. In
# Markdown a carriage return ends a line, and some forums turn tabs into spaces. A block of shell
# that follows a stage's heading is that stage, and not a command.
posted_command() {
  tr '\r' '\n' < "$TOP/out" | expand | awk -v wanted="${1-}" '
    /^```/ { keep = 0 }
    keep { commands[count] = commands[count] $0 "\n" }
    /^```+sh$/ && previous !~ /^\*\*Stage/ { keep = 1; count++ }
    NF { previous = $0 }
    END { printf "%s", commands[wanted == "" ? count : wanted] }'
}

# Prints the bytes that the last posted command gives the pipeline, in the shell $1.
posted_input() { posted_command | sed '/ |$/ { s/ |$//; q; }' | "$1"; }

# Prints what stage $1, which may be `last`, is said to write after the last posted command. That's
# its output and then its errors, or just one of them if $2 is 1 or 2.
posted_output() {
  awk -v wanted="$1" -v streams="${2-12}" '
    /^```+$/ { keep = 0 }
    keep { written[stage] = written[stage] $0 "\n" }
    /^\*\*Stage/ { stage = $2 + 0; stream = 1; written[stage] = "" }
    /^On standard error/ { stream = 2 }
    /^```+text$/ && index(streams, stream) { keep = 1 }
    END { printf "%s", written[wanted == "last" ? stage : wanted] }' "$TOP/out"
}
