#!/bin/sh
# Explains lines of real pipelines with the built program, $PROGRAM.
. "$(dirname "$0")/helpers.sh"

# Checks that the posted command gives the pipeline the input $1, and prints $2. Both are formats
# for printf.
expect_example() {
  posted_input sh > example
  printf "$1" | cmp - example || fail "the posted command has other input"
  posted_command | sh > pasted || true
  printf "$2" | cmp - pasted || fail "the posted command prints something else"
}

printf '%s\n' pear apple fig apple plum apple fig > fruit
expect_exit 0 --trim --line '2 fig' 'sort | uniq -c' fruit
expect_example 'fig\nfig\n' '      2 fig\n'
expect_text out '(lines 3, 7 of the input)'

# Standard input, and a stage that stops reading early.
seq 100000 | expect_exit 0 --line 100000 'sort -rn | head -n 1'
expect_example '100000\n' '100000\n'

# A stage that only SIGPIPE stops.
expect_exit 0 --line 'plum!' 'grep plum | xargs -r yes | head -n 1 | sed s/$/!/' fruit
expect_example 'plum\n' 'plum!\n'
expect_text out 'The next stage stops reading early.'

# Bytes that a forum would mangle, in a last line with no newline.
printf 'a\nb\t\\\047%%\000\3771\r' > odd
expect_exit 0 --line 9 'tail -n 1 | wc -c' odd
expect_example 'b\t\\\047%%\000\3771\r' '9\n'
expect_text out "b\\t\\\\'%\\x00\\xff1\\r"

# A carriage return that's typed into the pipeline.
cr=$(printf '\r')
printf 'a\r\nb\r\n' | expect_exit 0 --line a "tr -d $cr | sort | tr -d $cr"
expect_example 'a\r\n' 'a\n'

# A script in a here-document.
expect_exit 0 --line "it's fig" "sort | { awk -f /dev/fd/3 3<<'EOF'
{
if (seen[\$0]++) print \"it's\", \$0
}
EOF
} | tail -n 1" fruit
expect_example 'fig\nfig\n' "it's fig\n"

# Lines that suppress another.
expect_exit 0 --missing plum 'sort -u | head -n 2' fruit
expect_example 'fig\nplum\napple\n' 'apple\nfig\n'
expect_text out 'Add lines 3, 6 of the input'

expect_exit 0 --trim --missing '2 apple' 'sort | uniq -c' fruit
expect_example 'apple\napple\napple\n' '      3 apple\n'

# A last line that's lost with no help from the others.
printf 'a\nb' | expect_exit 4 --missing b 'while read x; do echo $x | cat; done | sort'
expect_example 'b' ''
expect_text out 'The line is lost here.'
expect_no_text out 'Removing any'

expect_exit 1 --missing kiwi sort fruit
expect_text err "couldn't find input lines"

# Output that no reader will get.
expect_exit 0 --line fig 'sort | uniq -d | { cat; date +%N; }' fruit
expect_text out 'loses the effect. Its output changed from one run to the next, so yours may differ.'

# A pipeline that ignores its input.
expect_exit 0 --line pear 'cat fruit | head -n 1' fruit
expect_example '' 'pear\n'
expect_text err 'If the first stage names a file'
expect_text err '--file'

expect_exit 3 --header --line pear 'cat fruit | head -n 1' fruit
expect_example 'pear\n' 'pear\n'
expect_text err 'If the first stage names a file'

# A header stays in place of the row that would be skipped, and stays even if nothing skips it.
printf '%s\r\n' name,qty pear,3 fig,2 > stock
expect_exit 0 --header --line fig 'sed 1d | cut -d, -f1' stock
expect_example 'name,qty\r\nfig,2\r\n' 'fig\n'

expect_exit 3 --header --line fig 'cut -d, -f1' stock
expect_example 'name,qty\r\nfig,2\r\n' 'name\nfig\n'
expect_text out 'but it still works without line 1 of the input. Removing any other line loses'
expect_no_text err 'no input'

# The header may be the line that's lost, or be what pushes another out.
expect_exit 4 --header --missing pear 'sed 1d' fruit
expect_example 'pear\n' ''
expect_text out 'of line 1 of the input, even with nothing else but headers:'

expect_exit 4 --header --missing plum 'head -n 1' fruit
expect_example 'pear\nplum\n' 'pear\n'
expect_text out 'of line 5 of the input, even with nothing else but headers:'

# Empty input has no header.
expect_exit 0 --header --line 0 'wc -l' /dev/null
expect_text out 'It comes out with no input at all'

expect_exit 0 --help
expect_text out '--header'

expect_exit 3 --trials 3 --line 7 'wc -l' fruit
expect_text out 'The trial budget ran out'
expect_no_text out 'Removing any'

# The pipeline counts its own runs: the budget, and then two for each run that's shown.
expect_runs() {
  [ "$(wc -l < runs)" = "$1" ] || { echo "expected $1 runs, but got $(wc -l < runs)"; exit 1; }
  rm runs
}

expect_exit 3 --trials 6 --line 7 '{ echo >> runs; wc -l; }' fruit
expect_runs 8
expect_exit 3 --trials 6 --missing plum '{ echo >> runs; sort -u; } | head -n 2' fruit
expect_runs 10

# Exit code 0 means that the walkthrough was written.
code=0
"$PROGRAM" --line fig sort fruit > /dev/full 2> err || code=$?
[ "$code" = 2 ] || { echo "a lost walkthrough gave exit code $code"; exit 1; }

expect_exit 1 --line kiwi sort fruit
expect_text err "isn't in the pipeline's output"

expect_exit 2 --shell no-such-shell --line fig sort fruit
expect_text err '"no-such-shell": no such file'

expect_exit 1 --line fig 'cat | srot' fruit
expect_text err 'stage 2 says: sh: '

expect_exit 2 --missing fig 'cat | sort >' fruit
expect_text err 'yntax error'
