#!/bin/sh
# Checks walkthroughs as a reader would: pastes the posted command into a real shell, and compares
# what it prints with what was posted. Nothing here knows which example the program should find.
. "$(dirname "$0")/helpers.sh"
export LC_ALL=C

# Asks about $line with the options $1, of the pipeline that's made of the other arguments. Leaves
# the exit code in $code.
explain() {
  options=$1
  shift
  pipeline=$(printf ' | %s' "$@")
  pipeline=${pipeline# | }
  run $options "$line" "$pipeline" in
  expect_no_text out 'Its output changed'
}

# Asks why the line $1 comes out of the pipeline that's made of the other arguments.
check_walkthrough() {
  line=$1
  shift
  explain --line "$@"
  expect_code 0

  # The lines of the input are all different, so this says that they're unchanged and in order.
  posted_input sh > example
  grep -xFf example in | cmp - example || fail "the example isn't lines of the input"

  posted_command | sh > pasted
  grep -qxF -- "$line" pasted || fail "the pasted command doesn't give the line"
  posted_output $# | cmp - pasted || fail "the pasted command prints something else"

  cp example pipe
  number=0
  for stage in "$@"; do
    number=$((number + 1))
    sh -c "$stage" < pipe > next_pipe
    mv next_pipe pipe
    posted_output $number | cmp - pipe || fail "stage $number writes something else"
  done

  for removed in $(seq "$(wc -l < example)"); do
    if sed "${removed}d" example | sh -c "$pipeline" | grep -qxF -- "$line"; then
      fail "line $removed of the example isn't needed"
    fi
  done
}

printf '%s\n' 'bob 10' "o'neil 3" 'ann 7' '-n 1' 'bob 5' '%s\n 2' '$(exit) 4' 'ann 1' 'bob 20' > in
check_walkthrough 'bob' 'cut -d" " -f1' 'sort' 'uniq -d'
check_walkthrough 'bob=35' "awk '{ sum[\$1] += \$2 } END { for (k in sum) print k \"=\" sum[k] }'" sort
check_walkthrough "o'neil 3" 'sort -k2n' 'sed -n 4p'
check_walkthrough 'bob 5,%s\n 2' 'cat' 'paste -d, - -'
check_walkthrough '$(exit) 4' 'tac' 'head -n 3' 'tail -n 1'
check_walkthrough '-n 1' 'grep -B1 "bob 5"' 'head -n 1'

# A tab and a carriage return that are typed into the pipeline.
tab=$(printf '\t')
cr=$(printf '\r')
check_walkthrough '7' "tr -d $cr" "sed 's/ /$tab/; s/.*\\t//'"

# Checks what's said of the whole input, by running each of these stages on it to its end.
check_whole_input() {
  cp in pipe
  ending='The whole input may lose it elsewhere.'
  # A stage that stops reading may cut off the one that was given the line.
  case $pipeline in *head* | *true*) ! grep -qF "$ending" out || return 0 ;; esac
  number=0
  for stage in "$@"; do
    number=$((number + 1))
    sh -c "$stage" < pipe > next_pipe || true
    if grep -qxF -- "$line" pipe && ! grep -qxF -- "$line" next_pipe; then
      ending="With the whole input, the line is lost at stage $number."
    fi
    mv next_pipe pipe
  done
  expect_text out "It only follows that one line. $ending"
}

# Asks why input line 3, which is $1, doesn't come out of the pipeline of the other arguments. A
# stage that's said to lose it has to be given it, and not write it even when it's left to finish.
check_blame() {
  line=$1
  shift
  explain '--from 3 --missing' "$@"
  posted_input sh > pipe
  blamed=$(awk '/^```sh$/ { blamed = "" } /^\*\*Stage/ { stage = $2 + 0 }
    /The line is lost here/ { blamed = blamed " " stage } END { print blamed " " }' out)
  number=0
  for stage in "$@"; do
    number=$((number + 1))
    sh -c "$stage" < pipe > next_pipe || true
    case $blamed in *" $number "*)
      grep -qxF -- "$line" pipe && ! grep -qxF -- "$line" next_pipe ||
        fail "stage $number is blamed, but doesn't lose the line"
    esac
    mv next_pipe pipe
  done
  grep -q -e 'The line is lost here' -e 'before this one has written the line' out ||
    fail "it doesn't say what became of the line"

  # There's only a minimal example if that line produces it on its own.
  if sed -n 3p in | sh -c "$pipeline" | grep -qxF -- "$line"; then
    expect_code 0
  else
    check_whole_input "$@"
    expect_code 4
  fi
}

# The long stage writes more than a pipe holds before each line.
for first in cat 'grep -v 7' "awk '{ for (i = 0; i < 200000; i++) print \"pad\"; print }'"; do
  for second in cat sort 'tail -n 1'; do
    for third in 'head -n 1' 'sed -n "/7/!p"' true; do
      check_blame 'ann 7' "$first" "$second" "$third"
    done
  done
done

# Stages that lose the line only when it's alone or only when it isn't, or that bring it back.
for first in 'sed 1d' 'sed s/7/8/' 'grep -C1 -e -n'; do
  for second in 'sed s/8/7/' 'sed 1d' 'sed "\$d"' 'tail -n 1'; do
    check_blame 'ann 7' "$first" "$second" 'grep -v 7'
    check_blame 'ann 7' "$first" "$second" 'tail -n 1' cat
  done
done

# The line is hidden and brought back, but only after far more than the pipes hold. On its own it's
# lost by uniq, and a stage that stops reading early cuts off those that would bring it back.
mv in small
{ printf '%s\n' a b z7 z7; seq 100000 | sed p; } > in
for disguise in rev 'tr 78 87'; do
  for stopper in 'head -n 1' true; do
    check_blame z7 "$disguise" tac "$disguise" 'uniq -d' "$stopper"
    check_blame z7 'uniq -d' "$disguise" tac "$disguise" "$stopper" cat
    check_blame z7 "$disguise" tac 'uniq -d' "$disguise" 'grep -v z' "$stopper"
  done
done
mv small in

# Every byte, each before a digit that a short octal escape would swallow, and then a character that
# stands for a raw byte in the program's own arguments. The checksum makes each line needed.
for byte in $(seq 0 255); do printf "\\$(printf %03o "$byte")7"; done > bytes
printf '\\c\\0101 \364\217\272\200 \n \\' >> bytes
expect_exit 0 --line "$(cksum < bytes)" cksum bytes
for shell in sh bash; do
  command -v $shell > /dev/null || continue
  posted_input $shell | cmp - bytes || fail "$shell doesn't print the input's bytes"
done

# Every byte that can be typed in a pipeline, which also ends with a continued line.
word=$(tr -d '\000\047' < bytes)
expect_exit 0 --line "$(printf %s "$word" | cksum)" "command printf %s '$word' | cksum \\
" /dev/null
for shell in sh bash; do
  command -v $shell > /dev/null || continue
  [ "$(posted_command | $shell)" = "$(printf %s "$word" | cksum)" ] || fail "$shell runs another pipeline"
done

# The rest is about bash's own syntax.
command -v bash > /dev/null || exit 0

expect_exit 0 --shell bash --line 'ann 7' 'time (sort) | uniq' in
[ "$(posted_command | bash 2> /dev/null)" = 'ann 7' ] || fail "a timed pipeline can't be pasted"

# Whichever reserved word a pipeline begins with, there's no walkthrough or it can be pasted. The
# time limit is short because coproc never ends.
set -f
for word in $(bash -c 'compgen -k'); do
  for rest in ' (sort)' "$tab{ sort; }" '(sort)' '\
 (sort)'; do
    for start in '' '# why?
'; do
      run --shell bash --timeout 1s --line 'ann 7' "$start$word$rest | cat" in
      [ "$code" = 1 ] || [ "$code" = 2 ] || [ "$(posted_command | bash 2> err)" = 'ann 7' ] ||
        fail "the pasted command doesn't give the line"
    done
  done
done
