#!/bin/sh
# Checks walkthroughs with --file as a reader would, who has none of my files or has others with
# the same names. Nothing here knows which example the program should find.
. "$(dirname "$0")/helpers.sh"
export LC_ALL=C
enter_my_folder
mkdir "$TOP/reader"

# Pastes command number $1 with the shell $2. Leaves what it prints in $TOP/pasted, and the folder
# that it makes in $TOP/example.
paste_command() {
  posted_command "$1" > "$TOP/command"
  echo 'echo "$PWD ${dir-}" > "$TOP/after"' >> "$TOP/command"
  "$2" "$TOP/command" > "$TOP/pasted" < /dev/null
  [ "$(cat "$TOP/after")" = "$PWD " ] || fail "$2: pasting changed the reader's shell"
  rm -rf "$TOP/example"
  mv "$TMPDIR"/* "$TOP/example"
}

gives_line() { grep -qxF -- "$line" "$@"; }

# Asks about the line $2 with the option $1 and the pipeline $3, naming every file in my folder.
# Then pastes the last command here and elsewhere.
check_walkthrough() {
  option=$1 line=$2 pipeline=$3
  set --
  for name in *; do set -- "$@" "--file=$name"; done
  before=$(cksum ./*)
  expect_exit 0 "$@" "$option" "$line" "$pipeline" /dev/null

  last=$(grep -c '^($' "$TOP/out")
  for shell in sh bash; do
    command -v $shell > /dev/null || continue
    for folder in reader mine; do
      cd "$TOP/$folder"
      paste_command "$last" $shell
      posted_output last | cmp - "$TOP/pasted" || fail "$shell prints something else"
    done
  done
  [ "$(cksum ./*)" = "$before" ] || fail "my files changed"
  [ -z "$(ls -A ../reader)" ] || fail "the reader's folder changed"
}

# Checks that the pasted files have lines of mine, which are all different, and that the effect is
# lost without any one of them. `has_effect` is run in a copy of the example.
check_each_line() {
  for name in *; do
    grep -axFf "../example/$name" "./$name" | cmp - "../example/$name" ||
      fail "the example isn't lines of $name"
    for removed in $(seq "$(wc -l < "../example/$name")"); do
      rm -rf ../smaller
      cp -r ../example ../smaller
      sed "${removed}d" "../example/$name" > "../smaller/$name"
      ! (cd ../smaller && has_effect) || fail "line $removed of the example's $name isn't needed"
    done
  done
}

comes_out() { sh -c "$pipeline" < /dev/null | gives_line; }

check_appears() {
  check_walkthrough --line "$@"
  gives_line "$TOP/pasted" || fail "the pasted command doesn't give the line"
  has_effect() { comes_out; }
  check_each_line
}

printf '%s\n' '1 pen' '2 ink' '2 pad' "3 o'clock" '4 $(exit)' > orders
printf '%s\n' '1 ann' '2 bob' '3 %s\n' '4 -n' > users
printf '%s\n' ann zed > banned
check_appears '2 ink bob' 'join orders users | grep -vFf banned'
check_appears "3 o'clock %s\\n" 'cat orders | join - users'
check_appears '2 bob' 'join orders users | cut -d" " -f1,3 | uniq -d'
check_appears '1 pen ann' 'join orders users | grep -Ff banned # and then a comment'
check_appears '4 $(exit) -n' 'join orders users | cat \
'
check_appears 'bob' '{ cut -d" " -f2 users; cat <<END
)
END
}'

# The runs don't have the variable that the posted command sets.
check_appears '1 ann' 'sed "s|^|$dir|" users'

# A line of one file suppresses what's joined from two others.
check_walkthrough --missing '1 pen ann' 'join orders users | grep -vFf banned'
! gives_line "$TOP/pasted" || fail "the second command gives the line"
has_effect() { ! comes_out && : > banned && comes_out; }
check_each_line
paste_command 1 sh
gives_line "$TOP/pasted" || fail "the first command doesn't give the line"

# This pipeline would spoil the files of whoever ran it in their own folder.
check_walkthrough --line '2 bob' '{ cat users; echo spoiled > users; rm orders; : > made; }'

# Names that mean something to a shell, an option parser or Markdown.
rm ./*
for name in "it's" 'two words' -n 'a:1' '$(exit)' '`b`' '~' 'c\d' 'é' '[*]'; do
  printf '%s\n' "${#name}" other > "./$name"
done
check_appears 10 'cat ./* | grep -cv other'

# Every byte, in files that end with no newline. The checksum makes each line needed.
rm ./*
for byte in $(seq 0 255); do printf "\\$(printf %03o "$byte")7"; done > bytes
printf 'a\r\nb' > open
check_walkthrough --line "$(cksum bytes open | cksum)" 'cksum bytes open | cksum'
cmp bytes ../example/bytes && cmp open ../example/open || fail "the pasted files aren't mine"
