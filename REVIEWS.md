# Reviews

## 2027-01-08, at 0f0f948
Everything was run on the built program, with dash as `sh` and `LANG=C.UTF-8`. `fruit` is README.md's file.

### Bugs, worst first

**1. On a large input, the walkthrough blames a stage that doesn't lose the line.**

```sh
seq 50000 | sed 's/^/customer/;p' > names
whyline --missing customer50000 --from 100000 \
  "awk '{print length, \$0}' | sort -n | cut -d' ' -f2- | uniq -d | head -n 3" names
```

- Right answer: stage 5, or else "The whole input may lose it elsewhere." Stage 1 adds a sort key, and stage 3 takes it off again. Without `head`, the pipeline prints `customer50000`, so it's `head` that loses it (rule 8 in NOTES.md). The program itself says stage 5 for the same question about 100 customers, or with `sed -n 1,3p` in place of `head -n 3`.
- What it did, in 10 runs of 10: "With the whole input, the line is lost at stage 1.", with no warning, and exit code 4. The claims allow this answer.

**2. `--missing` takes two minutes and 1 GB on a join of two wide tables.** Each has 5,000 rows of 400 numbers, which is 14 MB.

```sh
table() { awk -v seed=$1 'BEGIN { srand(seed); for (r = 10000; r <= 15000; r++) {
  printf "%d", r; for (c = 0; c < 400; c++) printf ",%.3f", rand() * 100; print "" } }'; }
table 1 > a; table 2 > b
whyline --header --file a --file b --missing "$(join -t, a b | sed -n 3000p)" \
  'join --header -t, a b | head -n 3' < /dev/null
```

- Right answer: the same walkthrough, in seconds. The whole join takes 0.1 s, and `--line` finds the same two rows in 0.9 s, with `head` left off.
- What it did: it took 126 s and 959 MB. NOTES.md allows minutes for the trials of guesses, but this takes 127 s even with `--trials 3`. Tables of 200 columns took 50 s.

**3. Some valid, single pipelines are refused, for a reason that isn't true.**

```sh
whyline --shell bash --line fig 'sort &>/dev/stdout | uniq -d' fruit
whyline --line fig 'while read x; do case $x in if | for ) ;; *) echo $x;; esac; done | uniq' fruit
whyline --shell bash --line fig 'while read x; do a=(for if); echo $x; done | uniq' fruit
```

- Right answer: a walkthrough. Each is one pipeline that prints `fig`, and NOTES.md lists none of them as refused.
- What it did: it exited with 2. Of the first it says "it has to be one pipeline", and of the others "a quote, a bracket or a compound command in it isn't closed".

**4. `--missing` panics on a huge budget,** as someone might type to mean "no limit".

```sh
whyline --trials 999999999999999999 --missing plum 'sort -u | head -n 2' fruit
```

- Right answer: the walkthrough that it gives with one 9 fewer, or a refusal with exit code 2.
- What it did: "stopped: Where at src/guesses.stet:53 (not a valid Size)", and exit code 101.

### Gaps for the owner to decide
- **A stage that only reformats a line is said to lose it.** For `plum` in `fruit`, `sort | uniq -c | awk '$1 > 1 {print $2}'` gets "the line is lost at stage 2", though it's awk's test that drops it. That follows NOTES.md, but sends a reader to the wrong stage of a very common pipeline.
- **The posted command leaves out the user's environment,** and rule 6 has no exception for that. With `PAT=fig` exported, `grep -x "$PAT"` gets exit code 0, and prints nothing for a reader. With `LC_CTYPE=C`, `wc -m` of the line `é` is posted as 3 "with `LANG=C.UTF-8`", under which it's 2.
- **Without `--file`, trials overwrite whatever the pipeline writes.** `--line fig 'sort | tee fruit' fruit` exits with 0, and leaves 1 of the 7 lines in `fruit`. README.md asks for commands that are safe to repeat, but doesn't say that such a file ends up with only the example's output.
- **A suppressed line's example may have a line to spare.** As NOTES.md says, `--missing c 'sed -n 2p'` on c, a, c, c calls all four lines needed, though the first three would do.
- **Exit code 4 doesn't say when the budget cut the guessing short.** `--trials 2 --missing fig 'sort | uniq -d | head -n 1' fruit` follows one line, with no hint that more trials might find an example.

### Tried, with nothing found
- About 1,000 random questions on 17 pipelines, with an input and two files, most with `--header`. The text had empty files, blank and repeated lines, CRs, byte order marks, bad UTF-8, code fences and no last newline. Each posted command was pasted into dash and bash. A separate script checked the output, the line numbers, the headers and which lines are needed.
- Joins of two 5,000-row tables with headers and many ties, and a header whose removal times out.
- Odd file names and values of TMPDIR, a link, a file emptied during the search, and the program fed its own output and run as its own pipeline.
- SIGINT, SIGTERM and SIGHUP during trials that ignore SIGTERM or leave their session. No process or folder was left. Also nohup, a background process, trials that share a file, too few file descriptors, a full or closed output, and huge values of the other options.
