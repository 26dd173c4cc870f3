#!/bin/sh
# Checks timeouts, parallel trials and signals, with real processes.
. "$(dirname "$0")/helpers.sh"

# Each pipeline notes in the file pids the processes that mustn't outlive the program.
expect_none_left() {
  for pid in $(cat pids); do
    for _ in $(seq 50); do
      kill -0 "$pid" 2> /dev/null || continue 2
      sleep 0.1
    done
    fail "process $pid is still running"
  done
  rm pids
}

printf '%s\n' guard x > in
linger='sh -c '\''trap "" TERM; echo $$ >> pids; exec sleep 100'\'

# Without "guard" this prints x and then hangs, in a session of its own and deaf to SIGTERM. That's
# no evidence, so the line stays.
expect_exit 3 --timeout 2s --line x "{ tee /dev/fd/3 | grep -c guard || setsid $linger; } 3>&1" in
grep -q "^  'guard'" out || fail "a line was removed by a trial that timed out"
expect_none_left

# Without "guard" this prints x, and then its shell is killed.
expect_exit 3 --line x '{ tee /dev/fd/3 | grep -c guard || kill -9 $$; } 3>&1' in
expect_text out 'may not need line 1 of'

# A run isn't over while a process is still running in the background.
expect_exit 1 --timeout 1s --line x "{ cat; $linger > /dev/null & }" in
expect_text err 'timed out'
expect_none_left

# On empty input, the third run of the pipeline $1 is the one with taps.
expect_tapped_run_times_out() {
  : > runs
  expect_exit 1 --timeout 2s --line x "$1" /dev/null
  expect_text err 'run again, it timed out'
  expect_none_left
}

# It confirms nothing if it hangs.
third="{ echo x; echo >> runs; [ \$(wc -l < runs) -lt 3 ] || $linger; }"
expect_tapped_run_times_out "$third | cat"

# Nor does it count if it only leaves a process in the background.
leaver="{ echo x; echo >> runs; [ \$(wc -l < runs) -lt 3 ] || { $linger > /dev/null 2>&1 & }; }"
expect_tapped_run_times_out "$leaver | cat"

# The same, when the later stages take so long to start that the process is killed before the time
# limit of the whole run.
expect_tapped_run_times_out "$leaver$(printf ' | cat%.0s' $(seq 40))"

# With --from, the fifth run is the one that asks where the whole input loses the line.
fifth() { echo "{ echo >> runs; [ \$(wc -l < runs) -lt 5 ] || $1; }"; }

# Expects a walkthrough of the pipeline $1 that ends with $2, after 5 runs or else $3.
expect_whole_input() {
  : > runs
  expect_exit 4 --timeout 2s --missing x --from 2 "$1" in
  expect_text out "$2"
  [ "$(wc -l < runs)" = "${3-5}" ] || fail "it ran $(wc -l < runs) times"
}

# A stage is only named if that run finished, and lacked the line. Under dash, a stage whose command
# is killed exits with 128 plus the signal.
expect_whole_input "grep -v x | { cat; $(fifth 'exit 2'); }" 'the line is lost at stage 1.'
expect_whole_input "$(fifth yes) | { head -n 1; echo x; } | grep -v x" 'lost at stage 3.'
for mishap in "$linger" 'kill -9 $$' 'kill -PIPE $$' "sh -c 'kill -9 \$\$'"; do
  expect_whole_input "{ grep -v x; $(fifth "$mishap"); } | cat" 'may lose it elsewhere.'
  expect_whole_input "grep -v x | { cat; $(fifth "$mishap"); }" 'may lose it elsewhere.'
done
expect_whole_input "grep -v x | { cat; $(fifth 'echo x'); }" 'may lose it elsewhere.'
expect_none_left

# Nor is one that's cut off, since it might yet have written the line.
expect_whole_input "{ grep -v x; $(fifth yes); } | head -n 1" 'may lose it elsewhere.'

# Nor is the stage after it, when what's cut off is a longer line that begins like the missing one.
longer='{ echo a; until [ -e closed ]; do sleep 0.05; done; printf x; sleep 0.5; echo y; }'
expect_whole_input "{ grep -v x > /dev/null; $(fifth "$longer"); } |
  { ! read line || { exec <&-; : > closed; }; }" 'may lose it elsewhere.'

# If a later stage is cut off, a sixth run leaves it to finish, and names no stage unless it does.
long="{ cat; $(fifth 'seq 1000000'); }"
expect_whole_input "grep -v x | $long | head -n 1" 'lost at stage 1.' 6
expect_whole_input "grep -v x | { cat; $(fifth yes); } | head -n 1" 'may lose it elsewhere.' 6
expect_whole_input "yes | { head -n 1; echo x; } | grep -v x | $long | head -n 1" 'lost at stage 3.' 6

# Each trial on part of the input waits for a second one, so this needs them to run at once.
seq 4 > four
meet='{ n=$(wc -l); echo $n; [ $n = 3 ] || exit; echo >> met
  until [ $(wc -l < met) -ge 2 ]; do sleep 0.05; done; }'
expect_exit 0 --jobs 2 --line 4 "$meet" four

# Sends each signal to a run with the other arguments, once $1 processes are lingering.
check_processes_are_stopped() {
  for signal in TERM HUP INT KILL; do
    : > runs
    interrupt $signal "$@"
    expect_none_left
  done
}

# In the first trial, in two trials at once, in the run with taps, and in that of the whole input.
check_processes_are_stopped 1 --line x "cat | $linger" in
check_processes_are_stopped 2 --line x "{ [ \$(wc -l) = 2 ] || setsid $linger; echo x; }" in
check_processes_are_stopped 1 --line x "$third | cat" /dev/null
check_processes_are_stopped 1 --missing x --from 2 "grep -v x | $(fifth "$linger")" in
