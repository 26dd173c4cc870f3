#!/bin/sh
# Checks walkthroughs as a reader would: pastes the posted command into a real shell, and compares
# what it prints with what was posted. Nothing here knows which example the program should find.
. "$(dirname "$0")/helpers.sh"
export LC_ALL=C

# Asks why the line $1 comes out of the pipeline that's made of the other arguments.
check_walkthrough() {
  line=$1
  shift
  run_stages --line "$@"
  expect_code 0

  # The lines of the input are all different, so this says that they're unchanged and in order.
  posted_input sh > example
  grep -xFf example in | cmp - example || fail "the example isn't lines of the input"

  posted_command | sh > pasted
  grep -qxF -- "$line" pasted || fail "the pasted command doesn't give the line"
  posted_output $# | cmp - pasted || fail "the pasted command prints something else"

  cp example pipe
  number=0
  for stage in "$@"; do
    number=$((number + 1))
    sh -c "$stage" < pipe > next_pipe
    mv next_pipe pipe
    posted_output $number | cmp - pipe || fail "stage $number writes something else"
  done

  for removed in $(seq "$(wc -l < example)"); do
    if sed "${removed}d" example | sh -c "$pipeline" | grep -qxF -- "$line"; then
      fail "line $removed of the example isn't needed"
    fi
  done
}

printf '%s\n' 'bob 10' "o'neil 3" 'ann 7' '-n 1' 'bob 5' '%s\n 2' '$(exit) 4' 'ann 1' 'bob 20' > in
check_walkthrough 'bob' 'cut -d" " -f1' 'sort' 'uniq -d'
check_walkthrough 'bob=35' "awk '{ sum[\$1] += \$2 } END { for (k in sum) print k \"=\" sum[k] }'" sort
check_walkthrough "o'neil 3" 'sort -k2n' 'sed -n 4p'
check_walkthrough 'bob 5,%s\n 2' 'cat' 'paste -d, - -'
check_walkthrough '$(exit) 4' 'tac' 'head -n 3' 'tail -n 1'
check_walkthrough '-n 1' 'grep -B1 "bob 5"' 'head -n 1'

# A tab and a carriage return that are typed into the pipeline.
tab=$(printf '\t')
cr=$(printf '\r')
check_walkthrough '7' "tr -d $cr" "sed 's/ /$tab/; s/.*\\t//'"

# Every byte, each before a digit that a short octal escape would swallow, and then a character that
# stands for a raw byte in the program's own arguments. The checksum makes each line needed.
for byte in $(seq 0 255); do printf "\\$(printf %03o "$byte")7"; done > bytes
printf '\\c\\0101 \364\217\272\200 \n \\' >> bytes
expect_exit 0 --line "$(cksum < bytes)" cksum bytes
for shell in sh bash; do
  command -v $shell > /dev/null || continue
  posted_input $shell | cmp - bytes || fail "$shell doesn't print the input's bytes"
done

# Every byte that can be typed in a pipeline, which also ends with a continued line.
word=$(tr -d '\000\047' < bytes)
expect_exit 0 --line "$(printf %s "$word" | cksum)" "command printf %s '$word' | cksum \\
" /dev/null
for shell in sh bash; do
  command -v $shell > /dev/null || continue
  [ "$(posted_command | $shell)" = "$(printf %s "$word" | cksum)" ] || fail "$shell runs another pipeline"
done

# The rest is about bash's own syntax.
command -v bash > /dev/null || exit 0

expect_exit 0 --shell bash --line 'ann 7' 'time (sort) | uniq' in
[ "$(posted_command | bash 2> /dev/null)" = 'ann 7' ] || fail "a timed pipeline can't be pasted"

# Whichever reserved word a pipeline begins with, there's no walkthrough or it can be pasted. The
# time limit is short because coproc never ends.
set -f
for word in $(bash -c 'compgen -k'); do
  for rest in ' (sort)' "$tab{ sort; }" '(sort)' '\
 (sort)'; do
    for start in '' '# why?
'; do
      run --shell bash --timeout 1s --line 'ann 7' "$start$word$rest | cat" in
      [ "$code" = 1 ] || [ "$code" = 2 ] || [ "$(posted_command | bash 2> err)" = 'ann 7' ] ||
        fail "the pasted command doesn't give the line"
    done
  done
done
