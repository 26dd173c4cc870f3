#!/bin/sh
# Checks that each stage is shown writing what it writes in the real pipeline, where one shell runs
# them all. What's right comes from that shell, with tee on every pipe.
. "$(dirname "$0")/helpers.sh"
export LC_ALL=C

echo x > in

# Asks why the line x comes out of the pipeline that's made of these stages.
check_stages() {
  pipeline= teed= number=0
  for stage in "$@"; do
    number=$((number + 1))
    pipeline="$pipeline${pipeline:+ | }$stage"
    teed="$teed${teed:+ | }$stage 2> real.$number.2 | tee real.$number.1"
  done
  echo x | "$shell" -c "$teed" > /dev/null
  expect_exit 0 --shell "$shell" --line x "$pipeline" < in
  expect_no_text out 'Its output changed'
  for number in $(seq $#); do
    for stream in 1 2; do
      posted_output "$number" $stream | cmp - "real.$number.$stream" ||
        fail "stage $number writes something else"
    done
  done
}

echo 'echo $$' > print_pid

# Each of these words is the shell's process ID, though some don't look it.
set -- '$$' '"${$}"' '$(($$ + 0))' '`echo $$`' '$(d=$; eval "echo $d$d")' '$(. ./print_pid)' '$(cat <<END
$$
END
)'

for shell in sh bash; do
  command -v $shell > /dev/null || continue

  for first in "$@"; do
    for second in "$@"; do
      check_stages "tee all.$first" 'wc -l' "cat - all.$second"
    done
  done

  # What else the stages share, and what only looks as if they do.
  for stage in \
    '{ cat; echo $$ $PPID $0 $# $- | cmp - ids.$$; }' \
    "{ cat; echo '\$\$' \\\$\\\$; }" \
    "sh -c 'cat; test -e ids.\$\$ || echo another shell'" \
    '{ echo $? "${mine-unset}"; cat; umask; ls print_pid; }' \
    '{ cat; ls /proc/self/fd; grep SigIgn /proc/self/status | cut -f2; }' \
    '{ cat; kill -0 $$ && echo alive; }' \
    '{ sleep 0.1; cat /dev/stdin; echo oops > /dev/stderr; }' \
    '{ cat; exec echo last; }' \
    '{ trap "echo bye" EXIT; cat; exit 3; }' \
    '{ cat & wait; trap; echo later; cat; }' \
    '((cat) )' \
    '# why?
      { cat; no_such_command; }'
  do
    check_stages '{ echo $$ $PPID $0 $# $- > ids.$$; mine=1; umask 077; cd /; cat; }' "$stage" cat
  done

  # After a pipe, time is an ordinary command.
  mkdir -p programs
  printf '%s\n' '#!/bin/sh' 'echo timed; "$@"' > programs/time
  chmod +x programs/time
  (PATH="$PWD/programs:$PATH"; check_stages cat 'time cat')

  # A stage that's killed is told from one that isn't, and how the stages were run doesn't show.
  expect_exit 0 --shell $shell --line x "cat | sh -c 'cat; kill -9 \$\$' | cat" < in
  [ $shell = bash ] && ending='killed by signal 9' || ending='exits with status 137'
  [ "$(grep -c "$ending" out)" = 1 ] && ! grep -q /proc out || fail "expected '$ending'"

  # There are more stages than a shell has descriptors.
  check_stages 'tee all.$$' $(yes cat | head -n 80) 'cat - all.$$'
done
