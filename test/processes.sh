#!/bin/sh
# Checks timeouts, parallel trials and signals, with real processes.
set -eu

fail() { echo "$1: $(cat out err)"; exit 1; }

# Each pipeline notes in the file pids the processes that mustn't outlive the program.
expect_none_left() {
  for pid in $(cat pids); do
    for _ in $(seq 50); do
      kill -0 "$pid" 2> /dev/null || continue 2
      sleep 0.1
    done
    fail "process $pid is still running"
  done
  rm pids
}

printf '%s\n' guard x > in
linger='sh -c '\''trap "" TERM; echo $$ >> pids; exec sleep 100'\'

# Without "guard" this prints x and then hangs, in a session of its own and deaf to SIGTERM.
code=0
"$PROGRAM" --timeout 2s --line x "{ tee /dev/fd/3 | grep -c guard || setsid $linger; } 3>&1" in \
  > out 2> err || code=$?
[ "$code" = 3 ] || fail "a timeout was taken as evidence (exit code $code)"
grep -q "^  'guard'" out || fail "a line was removed by a trial that timed out"
expect_none_left

# Without "guard" this prints x, and then its shell is killed.
code=0
"$PROGRAM" --line x '{ tee /dev/fd/3 | grep -c guard || kill -9 $$; } 3>&1' in \
  > out 2> err || code=$?
[ "$code" = 3 ] || fail "a killed trial was taken as evidence (exit code $code)"
grep -q 'may not need line 1 of' out || fail "the wrong line was left in doubt"

# A run isn't over while a process is still running in the background.
code=0
"$PROGRAM" --timeout 1s --line x "{ cat; $linger > /dev/null & }" in > out 2> err || code=$?
[ "$code" = 1 ] && grep -q 'timed out' err || fail "an unfinished run was taken as evidence"
expect_none_left

# On empty input, the third run is the one with taps, and only that one hangs.
code=0
third="{ echo x; echo >> runs; [ \$(wc -l < runs) -lt 3 ] || $linger; }"
"$PROGRAM" --timeout 2s --line x "$third | cat" /dev/null > out 2> err || code=$?
[ "$code" = 1 ] && grep -q 'run again, it timed out' err || fail "a timeout confirmed the example"
expect_none_left

# Nor does it count if it only leaves a process in the background.
code=0
rm runs
leaver="{ echo x; echo >> runs; [ \$(wc -l < runs) -lt 3 ] || { $linger > /dev/null 2>&1 & }; }"
"$PROGRAM" --timeout 2s --line x "$leaver | cat" /dev/null > out 2> err || code=$?
[ "$code" = 1 ] && grep -q 'run again, it timed out' err || fail "an unfinished run confirmed it"
expect_none_left

# The same, when the later stages take so long to start that the process is killed before the time
# limit of the whole run.
code=0
rm runs
many=$(printf ' | cat%.0s' $(seq 40))
"$PROGRAM" --timeout 2s --line x "$leaver$many" /dev/null > out 2> err || code=$?
[ "$code" = 1 ] && grep -q 'run again, it timed out' err || fail "a killed process confirmed it"
expect_none_left

# Each trial on part of the input waits for a second one, so this needs them to run at once.
seq 4 > four
meet='{ n=$(wc -l); echo $n; [ $n = 3 ] || exit; echo >> met
  until [ $(wc -l < met) -ge 2 ]; do sleep 0.05; done; }'
"$PROGRAM" --jobs 2 --line 4 "$meet" four > out 2> err || fail "trials didn't run at the same time"

# Sends each signal to a run of the pipeline $2 on the file $3, once $1 processes are lingering.
interrupt() {
  for signal_and_code in TERM:143 HUP:129 INT:130 KILL:137; do
    : > runs
    : > pids
    # A shell would have its background job ignore SIGINT.
    env --default-signal=INT "$PROGRAM" --timeout 1m --line x "$2" "$3" > out 2> err &
    until [ "$(wc -l < pids)" -ge "$1" ]; do sleep 0.05; done
    kill -s "${signal_and_code%:*}" $!
    code=0
    wait $! 2> /dev/null || code=$?
    [ "$code" = "${signal_and_code#*:}" ] || fail "$signal_and_code gave exit code $code"
    [ ! -s out ] || fail "an interrupted search printed an example"
    expect_none_left
  done
}

# In the first trial, in two trials at once, and in the run with taps.
interrupt 1 "cat | $linger" in
interrupt 2 "{ [ \$(wc -l) = 2 ] || setsid $linger; echo x; }" in
interrupt 1 "$third | cat" /dev/null
