#!/bin/sh
# Compares whole walkthroughs that use --header with the ones that the owner wrote out.
. "$(dirname "$0")/helpers.sh"
enter_my_folder

# A header that the pipeline skips.
tidily expect_page 0 'name,qty\npear,3\nfig,2\nplum,7\nfig,5\n' --header --line fig \
  'tail -n +2 | cut -d, -f1 | sort | uniq -d' <<'EOF'
## Why this line came out

```text
fig
```

This is enough to produce it (lines 1, 3, 5 of the input):

```sh
printf '%s\n' \
  'name,qty' \
  'fig,2' \
  'fig,5' |
  tail -n +2 | cut -d, -f1 | sort | uniq -d
```

**Stage 1:** `tail -n +2`

It writes 2 lines.

```text
fig,2
fig,5
```

**Stage 2:** `cut -d, -f1`

It writes 2 lines. **The line appears here.**

```text
fig
fig
```

**Stage 3:** `sort`

It writes 2 lines.

```text
fig
fig
```

**Stage 4:** `uniq -d`

It writes 1 line.

```text
fig
```

---

This example was run in `sh` with `LANG=C.UTF-8` to confirm it. Removing any one input line loses the effect.
EOF

# It's among the lines that first produce a suppressed one.
printf 'name,qty\npear,3\nfig,2\nplum,7\nfig,5\n' > stock
tidily expect_page 0 '' --header --missing fig,5 'sed 1d | sort -t, -u -k1,1' stock <<'EOF'
## Why this line didn't come out

```text
fig,5
```

### First it comes out

This is enough to produce it (lines 1, 5 of the input):

```sh
printf '%s\n' \
  'name,qty' \
  'fig,5' |
  sed 1d | sort -t, -u -k1,1
```

**Stage 1:** `sed 1d`

It writes 1 line.

```text
fig,5
```

**Stage 2:** `sort -t, -u -k1,1`

It writes 1 line.

```text
fig,5
```

### Then it's suppressed

Add line 3 of the input, and it's gone:

```sh
printf '%s\n' \
  'name,qty' \
  'fig,2' \
  'fig,5' |
  sed 1d | sort -t, -u -k1,1
```

**Stage 1:** `sed 1d`

It writes 2 lines.

```text
fig,2
fig,5
```

**Stage 2:** `sort -t, -u -k1,1`

It writes 1 line. **The line is lost here.**

```text
fig,2
```

---

This example was run in `sh` with `LANG=C.UTF-8` to confirm it. Removing any one input line from both runs loses the difference between them.
EOF

# Each file has its own.
printf 'id,item\n1,pen\n2,ink\n3,pad\n' > orders
printf 'id,name\n1,ann\n2,bob\n3,cy\n' > users
tidily expect_page 0 '' --header --file orders --file users --line 2,ink,bob \
  'join -t, --header orders users' <<'EOF'
## Why this line came out

```text
2,ink,bob
```

This is enough to produce it (lines 1, 3 of `orders`; lines 1, 3 of `users`):

```sh
(
dir=$(mktemp -d) && cd "$dir" || exit
printf '%s\n' \
  'id,item' \
  '2,ink' > 'orders'
printf '%s\n' \
  'id,name' \
  '2,bob' > 'users'
printf '' |
  join -t, --header orders users
)
```

**Stage 1:** `join -t, --header orders users`

It writes 2 lines. **The line appears here.**

```text
id,item,name
2,ink,bob
```

---

This example was run in `sh` with `LANG=C.UTF-8` to confirm it. Removing any one input line loses the effect.
EOF

# A joined line that's missing.
printf 'id,item\n2,ink\n10,pad\n' > orders
printf 'id,name\n1,ann\n10,dee\n' > users
tidily expect_page 0 '' --header --file orders --file users --missing 10,pad,dee \
  'join -t, --header orders users' <<'EOF'
## Why this line didn't come out

```text
10,pad,dee
```

### First it comes out

This is enough to produce it (lines 1, 3 of `orders`; lines 1, 3 of `users`):

```sh
(
dir=$(mktemp -d) && cd "$dir" || exit
printf '%s\n' \
  'id,item' \
  '10,pad' > 'orders'
printf '%s\n' \
  'id,name' \
  '10,dee' > 'users'
printf '' |
  join -t, --header orders users
)
```

**Stage 1:** `join -t, --header orders users`

It writes 2 lines. **The line appears here.**

```text
id,item,name
10,pad,dee
```

### Then it's suppressed

Add line 2 of `orders`, and it's gone:

```sh
(
dir=$(mktemp -d) && cd "$dir" || exit
printf '%s\n' \
  'id,item' \
  '2,ink' \
  '10,pad' > 'orders'
printf '%s\n' \
  'id,name' \
  '10,dee' > 'users'
printf '' |
  join -t, --header orders users
)
```

**Stage 1:** `join -t, --header orders users`

It writes 1 line. It exits with status 1.

```text
id,item,name
```

On standard error, it writes 2 lines.

```text
join: orders:3: is not sorted: 10,pad
join: input is not in sorted order
```

---

This example was run in `sh` with `LANG=C.UTF-8` to confirm it. Removing any one input line from both runs loses the difference between them.
EOF

# A file that gives no other line.
printf 'name\nkiwi\nfig\n' > banned
tidily expect_page 0 'name,qty\npear,3\nfig,2\nplum,7\nfig,5\n' --header --file banned --line plum,7 \
  "awk -F, 'NR==FNR{no[\$1];next} FNR>1 && !(\$1 in no)' banned -" <<'EOF'
## Why this line came out

```text
plum,7
```

This is enough to produce it (lines 1, 4 of the input; line 1 of `banned`):

```sh
(
dir=$(mktemp -d) && cd "$dir" || exit
printf '%s\n' \
  'name' > 'banned'
printf '%s\n' \
  'name,qty' \
  'plum,7' |
  awk -F, 'NR==FNR{no[$1];next} FNR>1 && !($1 in no)' banned -
)
```

**Stage 1:** `awk -F, 'NR==FNR{no[$1];next} FNR>1 && !($1 in no)' banned -`

It writes 1 line.

```text
plum,7
```

---

This example was run in `sh` with `LANG=C.UTF-8` to confirm it. Removing any one input line loses the effect.
EOF

# One lost line.
tidily expect_page 4 'name,qty\npear,3\nfig,2\nplum,7\nfig,5\n' --header --missing plum,7 --from 4 \
  'tail -n +2 | grep -v ^p' <<'EOF'
## Why this line didn't come out

```text
plum,7
```

It doesn't come out of line 4 of the input, even with nothing else but headers:

```sh
printf '%s\n' \
  'name,qty' \
  'plum,7' |
  tail -n +2 | grep -v ^p
```

**Stage 1:** `tail -n +2`

It writes 1 line.

```text
plum,7
```

**Stage 2:** `grep -v ^p`

It writes nothing. **The line is lost here.** It exits with status 1.

---

This example was run in `sh` with `LANG=C.UTF-8` to confirm it. It only follows that one line. With the whole input, the line is lost at stage 2.
EOF

# Only whole records can be cut from this file.
{ echo sales; seq 364; } > days
tidily expect_page 0 '' --header --file days --line 141,142,143,144,145,146,147 \
  'tail -n +2 days | paste -d, - - - - - - -' <<'EOF'
## Why this line came out

```text
141,142,143,144,145,146,147
```

This is enough to produce it (lines 1, 142-148 of `days`):

```sh
(
dir=$(mktemp -d) && cd "$dir" || exit
printf '%s\n' \
  'sales' \
  '141' \
  '142' \
  '143' \
  '144' \
  '145' \
  '146' \
  '147' > 'days'
printf '' |
  tail -n +2 days | paste -d, - - - - - - -
)
```

**Stage 1:** `tail -n +2 days`

It writes 7 lines.

```text
141
142
143
144
145
146
147
```

**Stage 2:** `paste -d, - - - - - - -`

It writes 1 line. **The line appears here.**

```text
141,142,143,144,145,146,147
```

---

This example was run in `sh` with `LANG=C.UTF-8` to confirm it. Removing any one input line loses the effect.
EOF
