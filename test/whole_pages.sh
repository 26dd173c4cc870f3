#!/bin/sh
# Compares whole walkthroughs of real pipelines with the ones that the owner wrote out.
. "$(dirname "$0")/helpers.sh"

printf '%s\n' pear apple fig apple plum apple fig > fruit

# On its own the line is lost at uniq, but with the whole input it's lost at head.
for option in '--from 3' '--trials 2'; do
  expect_page 4 '' --missing fig $option 'sort | uniq -d | head -n 1' fruit <<'EOF'
## Why this line didn't come out

```text
fig
```

It doesn't come out of line 3 of the input, even on its own:

```sh
printf '%s\n' \
  'fig' |
  sort | uniq -d | head -n 1
```

**Stage 1:** `sort`

It writes 1 line.

```text
fig
```

**Stage 2:** `uniq -d`

It writes nothing. **The line is lost here.**

**Stage 3:** `head -n 1`

It writes nothing.

---

This example was run in `sh` with `LANG=C.UTF-8` to confirm it. It only follows that one line. With the whole input, the line is lost at stage 3.
EOF
done

# Both lose it at the same stage.
expect_page 4 '' --missing pear 'grep -v r | sort' fruit <<'EOF'
## Why this line didn't come out

```text
pear
```

It doesn't come out of line 1 of the input, even on its own:

```sh
printf '%s\n' \
  'pear' |
  grep -v r | sort
```

**Stage 1:** `grep -v r`

It writes nothing. **The line is lost here.** It exits with status 1.

**Stage 2:** `sort`

It writes nothing.

---

This example was run in `sh` with `LANG=C.UTF-8` to confirm it. It only follows that one line. With the whole input, the line is lost at stage 1.
EOF

# No stage is ever given the line.
expect_page 4 '' --missing PEAR --from 1 'grep -v r | tr a-z A-Z' fruit <<'EOF'
## Why this line didn't come out

```text
PEAR
```

It doesn't come out of line 1 of the input, even on its own:

```sh
printf '%s\n' \
  'pear' |
  grep -v r | tr a-z A-Z
```

**Stage 1:** `grep -v r`

It writes nothing. It exits with status 1.

**Stage 2:** `tr a-z A-Z`

It writes nothing.

---

This example was run in `sh` with `LANG=C.UTF-8` to confirm it. It only follows that one line. The whole input may lose it elsewhere.
EOF

# The shell's process id is different in each run, though it isn't shown.
expect_page 0 '' --show 1 --line fig 'grep plum | { sed s/plum/fig/; echo $$; }' fruit <<'EOF'
## Why this line came out

```text
fig
```

This is enough to produce it (line 5 of the input):

```sh
printf '%s\n' \
  'plum' |
  grep plum | { sed s/plum/fig/; echo $$; }
```

**Stage 1:** `grep plum`

It writes 1 line.

```text
plum
```

**Stage 2:** `{ sed s/plum/fig/; echo $$; }`

It writes 2 lines, of which only the start is shown. **The line appears here.**

```text
fig
```

---

This example was run in `sh` with `LANG=C.UTF-8` to confirm it. Removing any one input line loses the effect. Its output changed from one run to the next, so yours may differ.
EOF

# A pipe that's cut short in its only line.
expect_page 0 'a\n' --show 1 --line ok "awk '{ printf \"%01100d\\n\", 0 }' | sed 's/.*/ok/'" <<'EOF'
## Why this line came out

```text
ok
```

This is enough to produce it (line 1 of the input):

```sh
printf '%s\n' \
  'a' |
  awk '{ printf "%01100d\n", 0 }' | sed 's/.*/ok/'
```

**Stage 1:** `awk '{ printf "%01100d\n", 0 }'`

It writes 1 line, of which only the start is shown.

```text
0000000000000000000000000000000000000000000000000000000000000000000000000000000000000000000000000000000000000000000000000000000000000000000000000000000000000000000000000000000000000000000000000000000000000000000000000000000000000000000000000000000000000000000000000000000000000000000000000000000000000000000000000000000000000000000000000000000000000000000000000000000000000000000000000000000000000000000000000000000000000000000000000000000000000000000000000000000000000000000000000000000000000000000000000000000000000000000000000000000000000000000000000000000000000000000000000000000000000000000000000000000000000000000000000000000000000000000000000000000000000000000000000000000000000000000000000000000000000000000000000000000000000000000000000000000000000000000000000000000000000000000000000000000000000000000000000000000000000000000000000000000000000000000000000000000000000000000000000000000000000000000000000000000000000000000000000000000000000000000000000000000000000000000000000000000000000000000000000000000000000000
```

**Stage 2:** `sed 's/.*/ok/'`

It writes 1 line. **The line appears here.**

```text
ok
```

---

This example was run in `sh` with `LANG=C.UTF-8` to confirm it. Removing any one input line loses the effect.
EOF

# Only the line that suppresses the other has a tab.
expect_page 0 'b\na\t1\n' --missing b 'sort | head -n 1' <<'EOF'
## Why this line didn't come out

```text
b
```

### First it comes out

This is enough to produce it (line 1 of the input):

```sh
printf '%s\n' \
  'b' |
  sort | head -n 1
```

**Stage 1:** `sort`

It writes 1 line.

```text
b
```

**Stage 2:** `head -n 1`

It writes 1 line.

```text
b
```

### Then it's suppressed

Add line 2 of the input, and it's gone:

```sh
printf '%b' \
  'b\n' \
  'a\t1\n' |
  sort | head -n 1
```

**Stage 1:** `sort`

It writes 2 lines.

```text
a\t1
b
```

**Stage 2:** `head -n 1`

It writes 1 line. **The line is lost here.**

```text
a\t1
```

---

This example was run in `sh` with `LANG=C.UTF-8` to confirm it. Removing any one input line from both runs loses the difference between them. What can't be seen is shown as an escape, such as `\t`, `\r` or `\x20` for a space.
EOF

# Only a stage's standard error has one.
expect_page 0 'a\nb\n' --line a "{ cat; printf 'x\\ty\\n' >&2; }" <<'EOF'
## Why this line came out

```text
a
```

This is enough to produce it (line 1 of the input):

```sh
printf '%s\n' \
  'a' |
  { cat; printf 'x\ty\n' >&2; }
```

**Stage 1:** `{ cat; printf 'x\ty\n' >&2; }`

It writes 1 line.

```text
a
```

On standard error, it writes 1 line.

```text
x\ty
```

---

This example was run in `sh` with `LANG=C.UTF-8` to confirm it. Removing any one input line loses the effect. What can't be seen is shown as an escape, such as `\t`, `\r` or `\x20` for a space.
EOF

# The stages share a scratch file that is named with $$.
expect_page 0 'unread\n' --line 7 'tee all.$$ | wc -l | cat - all.$$' fruit <<'EOF'
## Why this line came out

```text
7
```

This is enough to produce it (lines 1-7 of the input):

```sh
printf '%s\n' \
  'pear' \
  'apple' \
  'fig' \
  'apple' \
  'plum' \
  'apple' \
  'fig' |
  tee all.$$ | wc -l | cat - all.$$
```

**Stage 1:** `tee all.$$`

It writes 7 lines.

```text
pear
apple
fig
apple
plum
apple
fig
```

**Stage 2:** `wc -l`

It writes 1 line. **The line appears here.**

```text
7
```

**Stage 3:** `cat - all.$$`

It writes 8 lines.

```text
7
pear
apple
fig
apple
plum
apple
fig
```

---

This example was run in `sh` with `LANG=C.UTF-8` to confirm it. Removing any one input line loses the effect.
EOF

expect_page 0 'unread\n' --line fig 'tee all.$$ | sort | uniq -d | grep -Fxf - all.$$' fruit <<'EOF'
## Why this line came out

```text
fig
```

This is enough to produce it (lines 3, 7 of the input):

```sh
printf '%s\n' \
  'fig' \
  'fig' |
  tee all.$$ | sort | uniq -d | grep -Fxf - all.$$
```

**Stage 1:** `tee all.$$`

It writes 2 lines.

```text
fig
fig
```

**Stage 2:** `sort`

It writes 2 lines.

```text
fig
fig
```

**Stage 3:** `uniq -d`

It writes 1 line.

```text
fig
```

**Stage 4:** `grep -Fxf - all.$$`

It writes 2 lines.

```text
fig
fig
```

---

This example was run in `sh` with `LANG=C.UTF-8` to confirm it. Removing any one input line loses the effect.
EOF

expect_page 4 'unread\n' --missing fig --from 3 \
  'tee all.$$ | sort | uniq -d | grep -Fxf - all.$$ | head -n 1' fruit <<'EOF'
## Why this line didn't come out

```text
fig
```

It doesn't come out of line 3 of the input, even on its own:

```sh
printf '%s\n' \
  'fig' |
  tee all.$$ | sort | uniq -d | grep -Fxf - all.$$ | head -n 1
```

**Stage 1:** `tee all.$$`

It writes 1 line.

```text
fig
```

**Stage 2:** `sort`

It writes 1 line.

```text
fig
```

**Stage 3:** `uniq -d`

It writes nothing. **The line is lost here.**

**Stage 4:** `grep -Fxf - all.$$`

It writes nothing. It exits with status 1.

**Stage 5:** `head -n 1`

It writes nothing.

---

This example was run in `sh` with `LANG=C.UTF-8` to confirm it. It only follows that one line. With the whole input, the line is lost at stage 5.
EOF

# A stage changes the line, and a later one changes it back.
expect_page 4 'unread\n' --missing fig --from 3 'rev | sort | rev | uniq -d | head -n 1' fruit <<'EOF'
## Why this line didn't come out

```text
fig
```

It doesn't come out of line 3 of the input, even on its own:

```sh
printf '%s\n' \
  'fig' |
  rev | sort | rev | uniq -d | head -n 1
```

**Stage 1:** `rev`

It writes 1 line. **The line is lost here.**

```text
gif
```

**Stage 2:** `sort`

It writes 1 line.

```text
gif
```

**Stage 3:** `rev`

It writes 1 line. **The line appears here.**

```text
fig
```

**Stage 4:** `uniq -d`

It writes nothing. **The line is lost here.**

**Stage 5:** `head -n 1`

It writes nothing.

---

This example was run in `sh` with `LANG=C.UTF-8` to confirm it. It only follows that one line. With the whole input, the line is lost at stage 5.
EOF

# Only whole records can be cut.
expect_page 0 "$(seq 500)\n" --line '496 497 498 499 500' "paste -d' ' - - - - -" <<'EOF'
## Why this line came out

```text
496 497 498 499 500
```

This is enough to produce it (lines 496-500 of the input):

```sh
printf '%s\n' \
  '496' \
  '497' \
  '498' \
  '499' \
  '500' |
  paste -d' ' - - - - -
```

**Stage 1:** `paste -d' ' - - - - -`

It writes 1 line. **The line appears here.**

```text
496 497 498 499 500
```

---

This example was run in `sh` with `LANG=C.UTF-8` to confirm it. Removing any one input line loses the effect.
EOF

# At a prompt, bash would expand the first of these, but not the second.
expect_page 0 'unread\n' --line plum 'sed "/plum/!d"' fruit <<'EOF'
## Why this line came out

```text
plum
```

This is enough to produce it (line 5 of the input):

```sh
printf '%s\n' \
  'plum' |
  eval "$(printf '%b' \
  'sed "/plum/!d"')"
```

**Stage 1:** `sed "/plum/!d"`

It writes 1 line.

```text
plum
```

---

This example was run in `sh` with `LANG=C.UTF-8` to confirm it. Removing any one input line loses the effect.
EOF

expect_page 0 'unread\n' --line plum "awk '!seen[\$0]++'" fruit <<'EOF'
## Why this line came out

```text
plum
```

This is enough to produce it (line 5 of the input):

```sh
printf '%s\n' \
  'plum' |
  awk '!seen[$0]++'
```

**Stage 1:** `awk '!seen[$0]++'`

It writes 1 line.

```text
plum
```

---

This example was run in `sh` with `LANG=C.UTF-8` to confirm it. Removing any one input line loses the effect.
EOF

# --trim ignores the padding that uniq -c adds.
expect_page 0 '' --trim --line '2 fig' 'sort | uniq -c' fruit <<'EOF'
## Why this line came out

```text
2 fig
```

This is enough to produce it (lines 3, 7 of the input):

```sh
printf '%s\n' \
  'fig' \
  'fig' |
  sort | uniq -c
```

**Stage 1:** `sort`

It writes 2 lines.

```text
fig
fig
```

**Stage 2:** `uniq -c`

It writes 1 line. **The line appears here.**

```text
      2 fig
```

---

This example was run in `sh` with `LANG=C.UTF-8` to confirm it. Removing any one input line loses the effect.
EOF

# A stage is killed under bash.
expect_page 0 '' --shell bash --line plum \
  "grep plum | sh -c 'cat; kill -9 \$\$' | sort" fruit <<'EOF'
## Why this line came out

```text
plum
```

This is enough to produce it (line 5 of the input):

```sh
printf '%s\n' \
  'plum' |
  grep plum | sh -c 'cat; kill -9 $$' | sort
```

**Stage 1:** `grep plum`

It writes 1 line.

```text
plum
```

**Stage 2:** `sh -c 'cat; kill -9 $$'`

It writes 1 line. It's killed by signal 9.

```text
plum
```

**Stage 3:** `sort`

It writes 1 line.

```text
plum
```

---

This example was run in `bash` with `LANG=C.UTF-8` to confirm it. Removing any one input line loses the effect.
EOF

# A line that needs no input.
expect_page 0 '' --line total '{ echo total; cat; } | sort' fruit <<'EOF'
## Why this line came out

```text
total
```

It comes out with no input at all:

```sh
printf '' |
  { echo total; cat; } | sort
```

**Stage 1:** `{ echo total; cat; }`

It writes 1 line. **The line appears here.**

```text
total
```

**Stage 2:** `sort`

It writes 1 line.

```text
total
```

---

This example was run in `sh` with `LANG=C.UTF-8` to confirm it.
EOF
expect_text err 'no input is needed'

# A mistyped command gets no page at all.
expect_page 1 '' --line fig 'cat | srot' fruit < /dev/null
expect_text err srot
