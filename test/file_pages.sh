#!/bin/sh
# Compares whole walkthroughs that use --file with the ones that the owner wrote out.
. "$(dirname "$0")/helpers.sh"
enter_my_folder
mkdir data

# A file in place of the input.
printf 'pear\napple\nfig\napple\nplum\napple\nfig\n' > fruit
tidily expect_page 0 '' --file fruit --line fig 'cat fruit | sort | uniq -d' <<'EOF'
## Why this line came out

```text
fig
```

This is enough to produce it (lines 3, 7 of `fruit`):

```sh
(
dir=$(mktemp -d) && cd "$dir" || exit
printf '%s\n' \
  'fig' \
  'fig' > 'fruit'
printf '' |
  cat fruit | sort | uniq -d
)
```

**Stage 1:** `cat fruit`

It writes 2 lines. **The line appears here.**

```text
fig
fig
```

**Stage 2:** `sort`

It writes 2 lines.

```text
fig
fig
```

**Stage 3:** `uniq -d`

It writes 1 line.

```text
fig
```

---

This example was run in `sh` with `LANG=C.UTF-8` to confirm it. Removing any one input line loses the effect.
EOF

# The input and two files, one of which isn't needed.
printf '1 ann\n2 bob\n3 cy\n' > users
printf 'cup\n' > banned
tidily expect_page 0 '3 cup\n1 pen\n2 ink\n' --file users --file banned --line '2 ink bob' 'sort | join - users | grep -vFf banned' <<'EOF'
## Why this line came out

```text
2 ink bob
```

This is enough to produce it (line 3 of the input; line 2 of `users`):

```sh
(
dir=$(mktemp -d) && cd "$dir" || exit
printf '%s\n' \
  '2 bob' > 'users'
printf '' > 'banned'
printf '%s\n' \
  '2 ink' |
  sort | join - users | grep -vFf banned
)
```

**Stage 1:** `sort`

It writes 1 line.

```text
2 ink
```

**Stage 2:** `join - users`

It writes 1 line. **The line appears here.**

```text
2 ink bob
```

**Stage 3:** `grep -vFf banned`

It writes 1 line.

```text
2 ink bob
```

---

This example was run in `sh` with `LANG=C.UTF-8` to confirm it. Removing any one input line loses the effect.
EOF

# A line that's joined from two files, and lost since they aren't sorted.
printf '2 ink\n10 pad\n' > orders
printf '1 ann\n10 dee\n' > users
tidily expect_page 0 '' --file orders --file users --missing '10 pad dee' 'join orders users' <<'EOF'
## Why this line didn't come out

```text
10 pad dee
```

### First it comes out

This is enough to produce it (line 2 of `orders`; line 2 of `users`):

```sh
(
dir=$(mktemp -d) && cd "$dir" || exit
printf '%s\n' \
  '10 pad' > 'orders'
printf '%s\n' \
  '10 dee' > 'users'
printf '' |
  join orders users
)
```

**Stage 1:** `join orders users`

It writes 1 line. **The line appears here.**

```text
10 pad dee
```

### Then it's suppressed

Add line 1 of `orders`, and it's gone:

```sh
(
dir=$(mktemp -d) && cd "$dir" || exit
printf '%s\n' \
  '2 ink' \
  '10 pad' > 'orders'
printf '%s\n' \
  '10 dee' > 'users'
printf '' |
  join orders users
)
```

**Stage 1:** `join orders users`

It writes nothing. It exits with status 1.

On standard error, it writes 2 lines.

```text
join: orders:2: is not sorted: 10 pad
join: input is not in sorted order
```

---

This example was run in `sh` with `LANG=C.UTF-8` to confirm it. Removing any one input line from both runs loses the difference between them.
EOF

# A line of a file suppresses a line of the input.
printf 'pear\napple\nfig\napple\nplum\napple\nfig\n' > fruit
printf 'kiwi\n\nlime\n' > banned
tidily expect_page 0 '' --file banned --missing plum 'grep -vFf banned' fruit <<'EOF'
## Why this line didn't come out

```text
plum
```

### First it comes out

This is enough to produce it (line 5 of the input):

```sh
(
dir=$(mktemp -d) && cd "$dir" || exit
printf '' > 'banned'
printf '%s\n' \
  'plum' |
  grep -vFf banned
)
```

**Stage 1:** `grep -vFf banned`

It writes 1 line.

```text
plum
```

### Then it's suppressed

Add line 2 of `banned`, and it's gone:

```sh
(
dir=$(mktemp -d) && cd "$dir" || exit
printf '%s\n' \
  '' > 'banned'
printf '%s\n' \
  'plum' |
  grep -vFf banned
)
```

**Stage 1:** `grep -vFf banned`

It writes nothing. **The line is lost here.** It exits with status 1.

---

This example was run in `sh` with `LANG=C.UTF-8` to confirm it. Removing any one input line from both runs loses the difference between them.
EOF

# One line of a file is followed, and the whole input includes the whole file.
printf 'pear\napple\nfig\napple\nplum\napple\nfig\n' > fruit
tidily expect_page 4 '' --file fruit --missing fig --from fruit:3 'cat fruit | sort | uniq -d | head -n 1' <<'EOF'
## Why this line didn't come out

```text
fig
```

It doesn't come out of line 3 of `fruit`, even on its own:

```sh
(
dir=$(mktemp -d) && cd "$dir" || exit
printf '%s\n' \
  'fig' > 'fruit'
printf '' |
  cat fruit | sort | uniq -d | head -n 1
)
```

**Stage 1:** `cat fruit`

It writes 1 line. **The line appears here.**

```text
fig
```

**Stage 2:** `sort`

It writes 1 line.

```text
fig
```

**Stage 3:** `uniq -d`

It writes nothing. **The line is lost here.**

**Stage 4:** `head -n 1`

It writes nothing.

---

This example was run in `sh` with `LANG=C.UTF-8` to confirm it. It only follows that one line. With the whole input, the line is lost at stage 4.
EOF

# The pipeline overwrites a file whose last line has no newline.
printf 'fig\t3\npear\t2\nfig\t5' > 'old prices'
printf 'kiwi\t1\n' > new
tidily expect_page 0 '' --file 'old prices' --file new --line fig "{ sort -o 'old prices' 'old prices' new; cut -f1 'old prices'; } | uniq -d" <<'EOF'
## Why this line came out

```text
fig
```

This is enough to produce it (lines 1, 3 of `old prices`):

```sh
(
dir=$(mktemp -d) && cd "$dir" || exit
printf '%b' \
  'fig\t3\n' \
  'fig\t5' > 'old prices'
printf '' > 'new'
printf '' |
  { sort -o 'old prices' 'old prices' new; cut -f1 'old prices'; } | uniq -d
)
```

**Stage 1:** `{ sort -o 'old prices' 'old prices' new; cut -f1 'old prices'; }`

It writes 2 lines. **The line appears here.**

```text
fig
fig
```

**Stage 2:** `uniq -d`

It writes 1 line.

```text
fig
```

---

This example was run in `sh` with `LANG=C.UTF-8` to confirm it. Removing any one input line loses the effect.
EOF

# A file that wasn't named isn't there.
printf '1 pen\n2 ink\n' > orders
printf '1 ann\n2 bob\n3 cy\n' > users
tidily expect_page 1 '' --file orders --line '2 ink bob' 'join orders users' < /dev/null
expect_text err users

# A name with a slash.
printf 'pear\napple\nfig\napple\nplum\napple\nfig\n' > data/fruit
tidily expect_page 2 '' --file data/fruit --line fig 'sort data/fruit' < /dev/null
expect_text err data/fruit
