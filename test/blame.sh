#!/bin/sh
# Checks which stage is said to lose a missing line, in the example and with the whole input.
. "$(dirname "$0")/helpers.sh"
export LC_ALL=C

printf '%s\n' 'bob 10' "o'neil 3" 'ann 7' '-n 1' 'bob 5' '%s\n 2' '$(exit) 4' 'ann 1' 'bob 20' > in

# Checks what's said of the whole input, by running each of these stages on it to its end.
check_whole_input() {
  cp in pipe
  ending='The whole input may lose it elsewhere.'
  # A stage that stops reading may cut off the one that was given the line.
  case $pipeline in *head* | *true*) ! grep -qF "$ending" out || return 0 ;; esac
  number=0
  for stage in "$@"; do
    number=$((number + 1))
    sh -c "$stage" < pipe > next_pipe || true
    if grep -qxF -- "$line" pipe && ! grep -qxF -- "$line" next_pipe; then
      ending="With the whole input, the line is lost at stage $number."
    fi
    mv next_pipe pipe
  done
  expect_text out "It only follows that one line. $ending"
}

# Asks why input line 3, which is $1, doesn't come out of the pipeline of the other arguments. A
# stage that's said to lose it has to be given it, and not write it even when it's left to finish.
check_blame() {
  line=$1
  shift
  run_stages '--from 3 --missing' "$@"
  posted_input sh > pipe
  blamed=$(awk '/^```sh$/ { blamed = "" } /^\*\*Stage/ { stage = $2 + 0 }
    /The line is lost here/ { blamed = blamed " " stage } END { print blamed " " }' out)
  number=0
  for stage in "$@"; do
    number=$((number + 1))
    sh -c "$stage" < pipe > next_pipe || true
    case $blamed in *" $number "*)
      grep -qxF -- "$line" pipe && ! grep -qxF -- "$line" next_pipe ||
        fail "stage $number is blamed, but doesn't lose the line"
    esac
    mv next_pipe pipe
  done
  grep -q -e 'The line is lost here' -e 'before this one has written the line' out ||
    fail "it doesn't say what became of the line"

  # There's only a minimal example if that line produces it on its own.
  if sed -n 3p in | sh -c "$pipeline" | grep -qxF -- "$line"; then
    expect_code 0
  else
    check_whole_input "$@"
    expect_code 4
  fi
}

# The long stage writes more than a pipe holds before each line.
for first in cat 'grep -v 7' "awk '{ for (i = 0; i < 200000; i++) print \"pad\"; print }'"; do
  for second in cat sort 'tail -n 1'; do
    for third in 'head -n 1' 'sed -n "/7/!p"' true; do
      check_blame 'ann 7' "$first" "$second" "$third"
    done
  done
done

# Stages that lose the line only when it's alone or only when it isn't, or that bring it back.
for first in 'sed 1d' 'sed s/7/8/' 'grep -C1 -e -n'; do
  for second in 'sed s/8/7/' 'sed 1d' 'sed "\$d"' 'tail -n 1'; do
    check_blame 'ann 7' "$first" "$second" 'grep -v 7'
    check_blame 'ann 7' "$first" "$second" 'tail -n 1' cat
  done
done

# The line is hidden and brought back, but only after far more than the pipes hold. On its own it's
# lost by uniq, and a stage that stops reading early cuts off those that would bring it back.
{ printf '%s\n' a b z7 z7; seq 100000 | sed p; } > in
for disguise in rev 'tr 78 87'; do
  for stopper in 'head -n 1' true; do
    check_blame z7 "$disguise" tac "$disguise" 'uniq -d' "$stopper"
    check_blame z7 'uniq -d' "$disguise" tac "$disguise" "$stopper" cat
    check_blame z7 "$disguise" tac 'uniq -d' "$disguise" 'grep -v z' "$stopper"
  done
done

seq 50000 | sed 's/^/customer/;p' > customers
expect_loss() {
  expect_exit 4 --missing customer50000 --from 100000 "$1" customers
  expect_text out "$2"
}

# Stage 3 would take off the key that stage 1 adds, if head didn't cut it off.
by_length="awk '{print length, \$0}' | sort -n"
expect_loss "$by_length | cut -d' ' -f2- | uniq -d | head -n 3" 'the line is lost at stage 5.'
expect_loss 'grep -v 50000 | sort | head -n 3' 'the line is lost at stage 1.'

# Here it's head that keeps the line from that stage.
expect_loss "$by_length | uniq -d | head -n 3 | cut -d' ' -f2-" 'may lose it elsewhere.'
expect_loss 'grep -v 50000 | sort | head -n 3 | cat' 'the line is lost at stage 1.'

# With --from, the fifth run is the one that asks where the whole input loses the line.
fifth() { from_run 5 "$1"; }
printf '%s\n' guard x > in

# Expects a walkthrough of the pipeline $1 that ends with $2, after 5 runs or else $3.
expect_ending() {
  : > runs
  expect_exit 4 --timeout 2s --missing x --from 2 "$1" in
  expect_text out "$2"
  [ "$(wc -l < runs)" = "${3-5}" ] || fail "it ran $(wc -l < runs) times"
}

# A stage is only named if that run finished, and lacked the line. Under dash, a stage whose command
# is killed exits with 128 plus the signal.
expect_ending "grep -v x | { cat; $(fifth 'exit 2'); }" 'the line is lost at stage 1.'
expect_ending "$(fifth yes) | { head -n 1; echo x; } | grep -v x" 'lost at stage 3.'
for mishap in "$linger" 'kill -9 $$' 'kill -PIPE $$' "sh -c 'kill -9 \$\$'"; do
  expect_ending "{ grep -v x; $(fifth "$mishap"); } | cat" 'may lose it elsewhere.'
  expect_ending "grep -v x | { cat; $(fifth "$mishap"); }" 'may lose it elsewhere.'
done
expect_ending "grep -v x | { cat; $(fifth 'echo x'); }" 'may lose it elsewhere.'
expect_none_left

# Nor is one that's cut off, since it might yet have written the line.
expect_ending "{ grep -v x; $(fifth yes); } | head -n 1" 'may lose it elsewhere.'

# Nor is the stage after it, when what's cut off is a longer line that begins like the missing one.
longer='{ echo a; until [ -e closed ]; do sleep 0.05; done; printf x; sleep 0.5; echo y; }'
expect_ending "{ grep -v x > /dev/null; $(fifth "$longer"); } |
  { ! read line || { exec <&-; : > closed; }; }" 'may lose it elsewhere.'

# If a later stage is cut off, a sixth run leaves it to finish, and names no stage unless it does.
long="{ cat; $(fifth 'seq 1000000'); }"
expect_ending "grep -v x | $long | head -n 1" 'lost at stage 1.' 6
expect_ending "grep -v x | { cat; $(fifth yes); } | head -n 1" 'may lose it elsewhere.' 6
expect_ending "yes | { head -n 1; echo x; } | grep -v x | $long | head -n 1" 'lost at stage 3.' 6
