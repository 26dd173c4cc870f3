#!/bin/sh
# Compares the whole walkthrough for each reason that an example may have lines to spare.
. "$(dirname "$0")/helpers.sh"

# The budget runs out.
expect_page 3 'fig\npear\nfig\n' --trials 1 --line fig 'sort | uniq -d' <<'EOF'
## Why this line came out

```text
fig
```

This is enough to produce it (lines 1-3 of the input):

```sh
printf '%s\n' \
  'fig' \
  'pear' \
  'fig' |
  sort | uniq -d
```

**Stage 1:** `sort`

It writes 3 lines.

```text
fig
fig
pear
```

**Stage 2:** `uniq -d`

It writes 1 line.

```text
fig
```

---

This example was run in `sh` with `LANG=C.UTF-8` to confirm it. The trial budget ran out, so there may be lines that it doesn't need.
EOF

# The header isn't needed.
printf '%s\n' name,qty pear,3 fig,2 plum,7 > stock
expect_page 3 '' --header --line fig 'cut -d, -f1' stock <<'EOF'
## Why this line came out

```text
fig
```

This is enough to produce it (lines 1, 3 of the input):

```sh
printf '%s\n' \
  'name,qty' \
  'fig,2' |
  cut -d, -f1
```

**Stage 1:** `cut -d, -f1`

It writes 2 lines. **The line appears here.**

```text
name
fig
```

---

This example was run in `sh` with `LANG=C.UTF-8` to confirm it. Headers are always kept, but it still works without line 1 of the input. Removing any other line loses the effect.
EOF

# A trial is killed.
guarded='{ all=$(cat); echo "$all" | grep -q guard || kill -9 $$; echo "$all"; } | sort'
expect_page 3 'name\nguard\npear\nfig\n' --line fig "$guarded" <<'EOF'
## Why this line came out

```text
fig
```

This is enough to produce it (lines 2, 4 of the input):

```sh
printf '%s\n' \
  'guard' \
  'fig' |
  { all=$(cat); echo "$all" | grep -q guard || kill -9 $$; echo "$all"; } | sort
```

**Stage 1:** `{ all=$(cat); echo "$all" | grep -q guard || kill -9 $$; echo "$all"; }`

It writes 2 lines.

```text
guard
fig
```

**Stage 2:** `sort`

It writes 2 lines.

```text
fig
guard
```

---

This example was run in `sh` with `LANG=C.UTF-8` to confirm it. It may not need line 2 of the input, whose removal made a trial time out or get killed. Removing any other line loses the effect.
EOF

# Both of those.
expect_page 3 'name\nguard\npear\nfig\n' --header --line fig "$guarded" <<'EOF'
## Why this line came out

```text
fig
```

This is enough to produce it (lines 1-2, 4 of the input):

```sh
printf '%s\n' \
  'name' \
  'guard' \
  'fig' |
  { all=$(cat); echo "$all" | grep -q guard || kill -9 $$; echo "$all"; } | sort
```

**Stage 1:** `{ all=$(cat); echo "$all" | grep -q guard || kill -9 $$; echo "$all"; }`

It writes 3 lines.

```text
name
guard
fig
```

**Stage 2:** `sort`

It writes 3 lines.

```text
fig
guard
name
```

---

This example was run in `sh` with `LANG=C.UTF-8` to confirm it. Headers are always kept, but it still works without line 1 of the input. It may not need line 2 of the input, whose removal made a trial time out or get killed. Removing any other line loses the effect.
EOF

# An only line that's in doubt doesn't show that no input is needed.
echo guard | expect_exit 3 --line guard "$guarded"
expect_no_text err 'no input is needed'
