#!/bin/sh
# Checks that a posted command gives the same output at a bash prompt as in a bash script, and that
# the pipeline is posted plainly wherever that's enough. Only bash says which pipelines those are.
. "$(dirname "$0")/helpers.sh"
set -f
export LC_ALL=C
command -v bash > /dev/null || { echo "there's no bash" > "$SKIP_FILE"; exit 0; }

# Whether the file $1 prints the same both ways. The first command gives `!!` something to repeat.
is_same_at_prompt() {
  { echo ': earlier'; cat "$1"; } |
    HISTFILE=/dev/null setsid -w bash --norc -i > at_prompt 2> /dev/null || true
  bash "$1" 2> /dev/null | cmp -s - at_prompt
}

# Posts the pipeline that has the text $2 in place of the @ in $1.
check_posted() {
  pipeline="${1%%@*}$2${1#*@}"
  printf '%s\n' "printf '' |" "  $pipeline" > plain
  line=$(bash plain 2> /dev/null | head -n 1)
  expect_exit 0 --shell bash --line "$line" "$pipeline" /dev/null
  posted_command > posted
  is_same_at_prompt posted || fail "it gives other output at a prompt"
  cmp -s plain posted || ! is_same_at_prompt plain || fail "it needn't be posted by eval"
}

n='
'
for place in \
  'echo a@' 'echo a@ | cat' 'echo "a@"' "echo 'a@'" "echo \$'a\\'@'" "echo \"it's @\"" \
  "echo '\"@'" 'echo "a\"@"' "echo \\'@" 'echo $(echo a@)' "echo \"\$(echo 'a@')\"" \
  'echo "$(echo "a@")"' "echo \"\$(echo a) '@'\"" "echo \"\`echo 'a@'\`\"" 'echo "${no-a@}"' \
  'echo a#@' "echo 'a$n@'" "echo \"a$n@\"" "echo \"a$n'@'\"" "echo 'a$n' \"@\"" \
  "echo a |$n  echo 'a@'" "echo a \\$n@" "echo \"\$(echo 'a$n@')\"" \
  "{ # it's$n  echo \"a@\"; }" "{ cat <<END${n}a$n@${n}END$n}" \
  "{ cat <<'END'${n}it's${n}END$n  echo \"a@\"; }"
do
  for text in '!' '!d' '!!' '! d' '!=' '\!d' '\\!d' '[!d]' '$!d' '${!no*}' '^d^e'; do
    check_posted "$place" "$text"
  done
done

for pipeline in 'echo a # why!not' 'echo $((!0))' '{ ! false && echo a; }' 'echo "a #!d"'; do
  check_posted @ "$pipeline"
done
