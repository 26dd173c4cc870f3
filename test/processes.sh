#!/bin/sh
# Checks timeouts, parallel trials and signals, with real processes.
. "$(dirname "$0")/helpers.sh"

printf '%s\n' guard x > in

# Without "guard" this prints x and then hangs, in a session of its own and deaf to SIGTERM. That's
# no evidence, so the line stays.
expect_exit 3 --timeout 2s --line x "{ tee /dev/fd/3 | grep -c guard || setsid $linger; } 3>&1" in
grep -q "^  'guard'" out || fail "a line was removed by a trial that timed out"
expect_none_left

# Without "guard" this prints x, and then its shell is killed.
expect_exit 3 --line x '{ tee /dev/fd/3 | grep -c guard || kill -9 $$; } 3>&1' in
expect_text out 'may not need line 1 of'

# A run isn't over while a process is still running in the background.
expect_exit 1 --timeout 1s --line x "{ cat; $linger > /dev/null & }" in
expect_text err 'timed out'
expect_none_left

# On empty input, the third run of the pipeline $1 is the one with taps.
expect_tapped_run_times_out() {
  : > runs
  expect_exit 1 --timeout 2s --line x "$1" /dev/null
  expect_text err 'run again, it timed out'
  expect_none_left
}

# It confirms nothing if it hangs.
third="{ echo x; $(from_run 3 "$linger"); }"
expect_tapped_run_times_out "$third | cat"

# Nor does it count if it only leaves a process in the background.
leaver="{ echo x; $(from_run 3 "{ $linger > /dev/null 2>&1 & }"); }"
expect_tapped_run_times_out "$leaver | cat"

# The same, when the later stages take so long to start that the process is killed before the time
# limit of the whole run.
expect_tapped_run_times_out "$leaver$(printf ' | cat%.0s' $(seq 40))"

# Each trial on part of the input waits for a second one, so this needs them to run at once.
seq 4 > four
meet='{ n=$(wc -l); echo $n; [ $n = 3 ] || exit; echo >> met
  until [ $(wc -l < met) -ge 2 ]; do sleep 0.05; done; }'
expect_exit 0 --jobs 2 --line 4 "$meet" four

# Sends each signal to a run with the other arguments, once $1 processes are lingering.
check_processes_are_stopped() {
  for signal in TERM HUP INT KILL; do
    : > runs
    interrupt $signal "$@"
    expect_none_left
  done
}

# In the first trial, in two trials at once, in the run with taps, and in that of the whole input.
check_processes_are_stopped 1 --line x "cat | $linger" in
check_processes_are_stopped 2 --line x "{ [ \$(wc -l) = 2 ] || setsid $linger; echo x; }" in
check_processes_are_stopped 1 --line x "$third | cat" /dev/null
check_processes_are_stopped 1 --missing x --from 2 "grep -v x | $(from_run 5 "$linger")" in
