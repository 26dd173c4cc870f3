# Reviews

## 2027-01-08, at 0f0f948
Everything was run on the built program, with dash as `sh` and `LANG=C.UTF-8`. `fruit` is README.md's file.

### Bugs, worst first

**1. On a large input, the walkthrough blames a stage that doesn't lose the line.**

```sh
seq 50000 | sed 's/^/customer/;p' > names
whyline --missing customer50000 --from 100000 \
  "awk '{print length, \$0}' | sort -n | cut -d' ' -f2- | uniq -d | head -n 3" names
```

- Right answer: stage 5, or else "The whole input may lose it elsewhere." Stage 1 adds a sort key, and stage 3 takes it off again. Without `head`, the pipeline prints `customer50000`, so it's `head` that loses it (rule 8 in NOTES.md). The program itself says stage 5 for the same question about 100 customers, or with `sed -n 1,3p` in place of `head -n 3`.
- What it did, in 10 runs of 10: "With the whole input, the line is lost at stage 1.", with no warning, and exit code 4. The claims allow this answer.

**2. `--missing` takes two minutes and 1 GB on a join of two wide tables.** Each has 5,000 rows of 400 numbers, which is 14 MB.

```sh
table() { awk -v seed=$1 'BEGIN { srand(seed); for (r = 10000; r <= 15000; r++) {
  printf "%d", r; for (c = 0; c < 400; c++) printf ",%.3f", rand() * 100; print "" } }'; }
table 1 > a; table 2 > b
whyline --header --file a --file b --missing "$(join -t, a b | sed -n 3000p)" \
  'join --header -t, a b | head -n 3' < /dev/null
```

- Right answer: the same walkthrough, in seconds. The whole join takes 0.1 s, and `--line` finds the same two rows in 0.9 s, with `head` left off.
- What it did: it took 126 s and 959 MB. NOTES.md allows minutes for the trials of guesses, but this takes 127 s even with `--trials 3`. Tables of 200 columns took 50 s.

**3. Some valid, single pipelines are refused, for a reason that isn't true.**

```sh
whyline --shell bash --line fig 'sort &>/dev/stdout | uniq -d' fruit
whyline --line fig 'while read x; do case $x in if | for ) ;; *) echo $x;; esac; done | uniq' fruit
whyline --shell bash --line fig 'while read x; do a=(for if); echo $x; done | uniq' fruit
```

- Right answer: a walkthrough. Each is one pipeline that prints `fig`, and NOTES.md lists none of them as refused.
- What it did: it exited with 2. Of the first it says "it has to be one pipeline", and of the others "a quote, a bracket or a compound command in it isn't closed".

**4. `--missing` panics on a huge budget,** as someone might type to mean "no limit".

```sh
whyline --trials 999999999999999999 --missing plum 'sort -u | head -n 2' fruit
```

- Right answer: the walkthrough that it gives with one 9 fewer, or a refusal with exit code 2.
- What it did: "stopped: Where at src/guesses.stet:53 (not a valid Size)", and exit code 101.

### Gaps for the owner to decide
- **A stage that only reformats a line is said to lose it.** For `plum` in `fruit`, `sort | uniq -c | awk '$1 > 1 {print $2}'` gets "the line is lost at stage 2", though it's awk's test that drops it. That follows NOTES.md, but sends a reader to the wrong stage of a very common pipeline.
- **The posted command leaves out the user's environment,** and rule 6 has no exception for that. With `PAT=fig` exported, `grep -x "$PAT"` gets exit code 0, and prints nothing for a reader. With `LC_CTYPE=C`, `wc -m` of the line `é` is posted as 3 "with `LANG=C.UTF-8`", under which it's 2.
- **Without `--file`, trials overwrite whatever the pipeline writes.** `--line fig 'sort | tee fruit' fruit` exits with 0, and leaves 1 of the 7 lines in `fruit`. README.md asks for commands that are safe to repeat, but doesn't say that such a file ends up with only the example's output.
- **A suppressed line's example may have a line to spare.** As NOTES.md says, `--missing c 'sed -n 2p'` on c, a, c, c calls all four lines needed, though the first three would do.
- **Exit code 4 doesn't say when the budget cut the guessing short.** `--trials 2 --missing fig 'sort | uniq -d | head -n 1' fruit` follows one line, with no hint that more trials might find an example.

### Tried, with nothing found
- About 1,000 random questions on 17 pipelines, with an input and two files, most with `--header`. The text had empty files, blank and repeated lines, CRs, byte order marks, bad UTF-8, code fences and no last newline. Each posted command was pasted into dash and bash. A separate script checked the output, the line numbers, the headers and which lines are needed.
- Joins of two 5,000-row tables with headers and many ties, and a header whose removal times out.
- Odd file names and values of TMPDIR, a link, a file emptied during the search, and the program fed its own output and run as its own pipeline.
- SIGINT, SIGTERM and SIGHUP during trials that ignore SIGTERM or leave their session. No process or folder was left. Also nohup, a background process, trials that share a file, too few file descriptors, a full or closed output, and huge values of the other options.

## 2027-01-08, a second review, at 1282035
The code and the setup are the same as above. This one looked where that didn't, and doesn't repeat its findings.

### Bugs, worst first

**1. A pipeline whose stages share a file named with `$$` gets false output, the wrong stage or no walkthrough.** That's the usual name for a scratch file, and it keeps trials from sharing one.

```sh
whyline --line 7 'tee all.$$ | wc -l | cat - all.$$' fruit
whyline --missing fig --from 3 'tee all.$$ | sort | uniq -d | grep -Fxf - all.$$ | head -n 1' fruit
whyline --line fig 'tee all.$$ | sort | uniq -d | grep -Fxf - all.$$' fruit
```

- Right answers: in the first, stage 3 writes `7` and then the seven lines, as the posted command did in 100 pastes of 100 (rule 6). In the second, it's stage 5 that loses the line, since the pipeline prints `fig` without `head` (rule 8). The third should get a walkthrough of lines 3 and 7.
- What it did: the first exits with 0, and shows stage 3 writing only `7` and failing with "cat: all.32401: No such file or directory". It warns that the output changed from run to run, which the pipeline's doesn't. The second says "With the whole input, the line is lost at stage 4.", with no warning. The third exits with 1, saying that the pipeline may be random and to try `--jobs 1`, which doesn't help. The last two do the same with `--shell bash`.

**2. `--missing` misses a line that's joined from two 5,000-line files with unique keys,** if the files hold numbers and the key isn't printed. Here each row has 20 scores from 0 to 99.

```sh
table() { awk -v x=$1 'BEGIN { for (r = 10001; r <= 15000; r++) { printf "%d", r
  for (c = 0; c < 20; c++) printf ",%d", (x = x * 16807 % 2147483647) % 100; print "" } }'; }
table 1 > a; table 987654321 > b
whyline --file a --file b --missing 57,97 'join -t, -o 1.2,2.2 a b | head -n 3' < /dev/null
```

- Right answer: line 3000 of each file produces it, and `head` suppresses it. NOTES.md promises to find such a line "if no other line has their key". It's found with `--trials 20000`.
- What it did: "It doesn't come out of line 2 of `a`, even on its own", which is an unrelated row, and exit code 4. It's the same with `--header`. It missed 7 of 10 such lines, 3 of 10 with 12 scores to a row, and none with 10.
- It also missed 10 of 10 lines of `join price qty | awk '{print $2 * $3}'`, on files of two columns, and 5 of 5 where awk matches the key `0010001` with `10001`. So the promise may be wider than guessing can keep.

**3. With records of five lines, it takes three minutes to post 2,508 lines where 5 would do.**

```sh
seq 5000 > numbers
whyline --line '2501 2502 2503 2504 2505' 'xargs -n5' numbers
```

- Right answer: lines 2501-2505, in seconds. SPEC.md asks for "a few lines", and the same question about `xargs -n4` gets its four lines in 2 s.
- What it did: it spent the whole budget, in 166 s, and posted lines 1-2508 with exit code 3. `paste - - - - -`, `sed -n '0~5p'` and `awk 'NR % 10 == 0'` are quick, but also keep every line before the one that matters. For the last record of `seq 500`, `paste` gets all 500 lines and exit code 0. The claims allow this, and README.md says only that an example "isn't always the smallest".

**4. With `--file`, the posted command fails if the pipeline uses `dir` only in arithmetic.**

```sh
whyline --file fruit --line '1 pear' 'cat fruit | while read x; do echo $((dir += 1)) $x; done' < /dev/null
```

- Right answer: a command that prints `1 pear` (rule 13). TICKET.md says that it has `unset dir` "if the pipeline uses that variable", though NOTES.md lists only three spellings.
- What it did: it exited with 0, and posted no `unset dir`. When pasted, the command prints only "Illegal number" in dash, and a syntax error in bash.

### Gaps for the owner to decide
- **More jobs give a worse example for the same budget,** which README.md doesn't say. Ask `--trim --line '50 u7' 'sort | uniq -c'` of `seq 100000 | awk '{print "u" $1 % 2000}'`. With `--jobs 1` it posts the 50 lines and exits with 0. With the default of 4 the budget runs out at 81 lines, and with 16 at 10,432.
- **`--missing` gives no hint that the pipeline ignores its input,** as `--line` does. `--missing fig 'sort fruit | head -n 1' fruit` says that it doesn't come out of line 3 "even on its own", though that run sorted the whole file.
- **The posted command is only confirmed as a script.** `--line fig 'sed "/fig/!d"' fruit` exits with 0, but pasting its command at a bash prompt gives "!d: event not found". Rule 6 has no exception for that.
- **Lines that differ only in how an accent is encoded get no escapes.** With `caf\xc3\xa9` and `cafe\xcc\x81`, the walkthrough shows `sort -u` writing `café` twice, and nothing tells them apart.

### Tried, with nothing found
- Pasting at a bash prompt, as typed and as a bracketed paste, with `!`, `^` and quotes in the lines, and with pipelines that are posted by `eval`.
- What a stage inherits: signals, limits, descriptors and exported bash functions. Stages that open /dev/stdin, use `>(…)` or a named pipe, or close their output early, and a pipeline of 301 stages.
- Input from `<(…)`, /proc, a folder, and a closed or nonblocking standard input. Asking about an empty line, `--help` and private-use characters. Names of 255 bytes, and a relative `--shell` in an oddly named folder.
- SIGQUIT, SIGKILL, Ctrl-Z and an ignored SIGCHLD. No process was left, and only the first two left a folder, as NOTES.md allows. A run's folder with a link out of it, a named pipe and 1,500 nested folders was removed, and the link's target didn't change.
- Joins on two-column keys, times of day and common names. A million-line log with `--file` or `--header`, and a line of 50 MB, took under 5 s each. `--missing` on 3,000 JSON lines of 1,536 numbers each took under 20 s.
