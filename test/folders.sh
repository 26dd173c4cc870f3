#!/bin/sh
# Checks the folder that each run gets with --file, with real processes.
. "$(dirname "$0")/helpers.sh"
enter_my_folder
printf '%s\n' a x b > one
printf '%s\n' c d > two

# Runs the program with both files and the other arguments, and expects the exit code $1.
check_with_files() { tidily expect_exit "$@" --file one --file two < /dev/null; }

# Each run notes where it starts and what's there, and then spoils that. These cover trials at the
# same time, the confirming runs, and both kinds of tapped run of the whole input.
spoil='{ echo "$(pwd -P)" $(ls -A) >> "$TOP/runs"; cat one; echo x > one; rm two; mkdir made; }'
check_with_files 0 --line x "$spoil"
check_with_files 0 --missing x "$spoil | head -n 1"
check_with_files 4 --missing x "$spoil | grep -v x"
check_with_files 1 --line y "$spoil"
scratch=$(cd "$TMPDIR" && pwd -P)
! grep -v "^$scratch/[^/]* one two\$" ../runs || fail "a run didn't start with just the files"
[ -z "$(sort ../runs | uniq -d)" ] || fail "two runs had the same folder"

# The stages of a run share its folder.
check_with_files 0 --line x 'cp one copy | { cat; cat copy; }'

check_with_files 1 --timeout 1s --line x '{ trap "" TERM; while :; do : > busy; done; }'
check_with_files 0 --line x '{ cat one; rm -r "$PWD"; }'

# Root can remove anything, unless it gives up that right.
wrapper='setpriv --bounding-set=-dac_override,-dac_read_search'
$wrapper true 2> /dev/null || wrapper=
lock='mkdir -p a/b; : > a/b/c; ln -s "$TOP/mine" a/link; chmod 0 a/b; chmod 500 a .'
mode=$(stat -c %a .)
check_with_files 0 --line x "{ cat one; $lock; }"
check_with_files 1 --timeout 1s --line x "{ $lock; sleep 100; }"
[ "$(stat -c %a .)" = "$mode" ] || fail "a link was followed out of the folder"

# Here the stage's own shell is deaf to SIGTERM too.
linger="{ trap '' TERM; $linger; }"

# Sends each signal to a run with the other arguments, once $1 processes are lingering.
check_folders_are_removed() {
  for signal in TERM HUP INT; do
    : > ../runs
    tidily interrupt $signal "$@" --file one --file two
  done
}

# In the first trial, in two trials at once, and in a tapped run with many stages to stop.
check_folders_are_removed 1 --line x "{ $lock; $linger; }"
check_folders_are_removed 2 --line x "{ [ \$(cat one two | wc -l) = 5 ] || $linger; echo x; }"
stage="{ cat; [ \$(wc -l < \"\$TOP/runs\") -lt 2 ] || { exec >&-; $linger; }; }"
check_folders_are_removed 15 --line x \
  "echo >> \"\$TOP/runs\"$(for _ in $(seq 15); do printf ' | %s' "$stage"; done)"

# A shell is found from my folder, and a file may be a link to anywhere.
ln -s "$(command -v sh)" ../shell
check_with_files 0 --shell ../shell --line x 'cat one'
cd ..
ln -s /etc/passwd link
expect_exit 0 --file link --line "$(head -n 1 link)" 'cat link' link
cd mine

# There's no other place to run.
wrapper="env TMPDIR=$TOP/nowhere"
check_with_files 2 --line x 'cat one'
expect_text err nowhere
