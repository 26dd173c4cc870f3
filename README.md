# whyline: Why This Line Came Out

whyline explains one puzzling line in the output of a shell pipeline. You give it the pipeline, some input and the line. It reruns the pipeline on fewer and fewer input lines, until only the ones that matter are left. Then it prints a walkthrough in Markdown, ready to post on a forum, with a command that repeats the small example and what each stage writes.

## Try it
whyline runs on Linux, and needs /proc. These commands, run in this folder, build it and ask why `fig` comes out of `sort | uniq -d`.

```sh
stet build
cd tmp && cp main whyline

printf '%s\n' pear apple fig apple plum apple fig > fruit
./whyline --line fig 'sort | uniq -d' fruit
```

It prints this walkthrough, though the last paragraph will name your own locale.

````markdown
## Why this line came out

```text
fig
```

This is enough to produce it (lines 3, 7 of the input):

```sh
printf '%s\n' \
  'fig' \
  'fig' |
  sort | uniq -d
```

**Stage 1:** `sort`

It writes 2 lines.

```text
fig
fig
```

**Stage 2:** `uniq -d`

It writes 1 line.

```text
fig
```

---

This example was run in `sh` with `LANG=C.UTF-8` to confirm it. Removing any one input line loses the effect.
````

If you name no input file, it reads standard input.

## Before you use your own pipeline
**The pipeline runs up to thousands of times, several at once, and with all of your rights.** Use only commands that you trust and that are safe to repeat. Without `--file` they run in the current folder, so pass `--jobs 1` if they write to a file, unless it's named with `$$`.

**Without `--file`, a file that the pipeline writes is overwritten, even if it's your input.** It ends up with only the last run's output, so `./whyline --line fig 'sort | tee fruit' fruit` leaves one line in `fruit`. Work on a copy, or name the file with `--file`.

## Other questions
**To ask why a line didn't come out, use `--missing`.** whyline looks for a few lines that produce it, and a few more that suppress it. Here `plum` comes out of line 5, until lines 3 and 6 are added.

```sh
./whyline --missing plum 'sort -u | head -n 2' fruit
```

If it finds no lines that produce it, the walkthrough only follows the one line that should have. It then names the stage where the whole input loses the line, if a run shows that.

**If the pipeline reads files, name each with `--file`.** They shrink along with the input, and the posted command writes them in a temporary folder, so your reader needs none of yours. If standard input is a terminal, whyline doesn't wait for it. Here line 2 of each file is enough.

```sh
printf '%s\n' '1 pen' '2 ink' '3 pad' > orders
printf '%s\n' '1 ann' '2 bob' '3 cy' > users
./whyline --file orders --file users --line '2 ink bob' 'join orders users'
```

Each run then starts in a new folder under `$TMPDIR` or /tmp, which holds only the named files and is removed afterwards. **That isn't a sandbox,** and the pipeline can still reach outside it. Killing whyline outright, as a second Ctrl-C does, may leave a folder behind.

**If your tables have headers, pass `--header`,** so that no row takes a header's place. A header stays even if the example works without it, and the walkthrough then says so. Here lines 1, 3 and 5 are enough.

```sh
printf '%s\n' name,qty pear,3 fig,2 plum,7 fig,5 > stock
./whyline --header --line fig 'tail -n +2 | cut -d, -f1 | sort | uniq -d' stock
```

## Options and exit codes
A *trial* is one run of the pipeline on some of the lines.

| Option | Default | What it does |
|-|-|-|
| `--line LINE` | | Explains why this line came out. |
| `--missing LINE` | | Explains why this line didn't. |
| `--from [NAME:]N` | | With `--missing`, says which line of the input, or of that file, should have produced it. |
| `--trim` | | Ignores spaces, tabs and carriage returns at the ends of the line, such as the padding from `uniq -c`. |
| `--file NAME` | | Names a file in the current folder that the pipeline reads. You can repeat it. |
| `--header` | | Keeps the first line of the input and of each named file in every example. |
| `--trials N` | 2000 | Sets the search's budget. Up to four more runs confirm the example, and see where the whole input loses a line. |
| `--timeout TIME` | 10s | Sets the time limit for each run. |
| `--jobs N` | 4 | Sets how many trials run at once. More jobs use up the budget sooner. |
| `--show N` | 40 | Sets the most lines to show from each pipe. The example's input and files are always given in full. |
| `--shell PROGRAM` | sh | Chooses the shell. Use `bash` for syntax such as `<(…)`. |

| Exit code | What it means |
|-|-|
| 0 | It printed a walkthrough, and every line of the example is needed. |
| 1 | It found no example, or couldn't confirm one. |
| 2 | The command line is wrong, or it couldn't read the input or a named file, run the pipeline or write the output. |
| 3 | It printed a walkthrough, but some lines may not be needed. The budget ran out, a trial timed out or was killed, or a header isn't needed. |
| 4 | It printed a walkthrough that only follows one lost line. |

## Limits
- The pipeline has to be a single one, and some valid syntax is refused, such as bash's `&>` outside braces. Putting a stage in `{ …; }` often helps.
- An example from which no single line can be removed isn't always the smallest there is. For a suppressed line, it doesn't try other ways to divide the lines into those that produce it and those that suppress it.
- If the pipeline reads records of a fixed size, as `xargs -n5` does, a line that comes from one record gets one record's worth, and any headers. That goes for records of up to 16 consecutive lines, in 5,000 lines of the input or a named file, within the default budget. With longer records, or lines that `sort` has mixed first, the example may keep many more.
- `--missing` has to guess which lines would produce the line, and may find none though some exist. It may miss a line that's joined from two files if the key isn't printed or is spelled differently in each, or if the line is computed.
- The stage that's named for losing a line isn't always the one at fault. A stage that only changes the line may be named if a later one drops what it became, as stage 1 is in `rev | uniq -d | sed -n 1p | rev`.
- A stage is only "given" what comes through its pipe, since nothing shows which stage reads a file. So `grep -v bob users` is never said to lose the line `2 bob`. Write `cat users | grep -v bob` to see that.
- Your reader may get other output if the pipeline depends on a variable that it doesn't set first, such as an exported `PAT`, `LC_CTYPE` or the one in `$((dir+=1))`.
- Each example is confirmed by two more runs. If they print different bytes, as with `date` or `shuf`, the walkthrough warns of it. A change that they don't show goes unnoticed, such as tomorrow's date, and so may trials that share a file.

## What you can rely on
The compiler has **proved** these rules for any pipeline, even one that acts at random. They cover named files as they do the input. They don't promise that whyline finds an example, or that it never crashes.

- The lines that are chosen for an example are your own, unchanged and in their original order. With `--header`, they include every header.
- A trial of just those lines showed the *effect,* which is that your line comes out. For a suppressed line, the effect is that one trial shows it coming out, and another shows it gone.
- A trial that times out, or whose shell is killed, counts neither for an effect nor against it.
- You're only told that every line is needed, by the walkthrough or its exit code, if the example was tried without each line and lost the effect. Each line is tried, unless the walkthrough says that the budget ran out or that it only follows one lost line.
- The search never runs more trials than `--trials`, and confirming its example takes at most four more runs.
- A stage is only named for losing the line with the whole input if the record of such a run shows that it was given the line, and that it and every later stage finished without writing it. Making that record is only tested.

That both confirming runs show the effect is **checked every time,** and you get no walkthrough if they don't.

Take everything else as **only tested.** The tests check that:

- The examples are small, and `--missing` guesses well and quickly.
- The trials get the pipeline, the line and the options that you typed.
- The pipeline is split into the right stages, and each is shown writing what it really writes.
- The walkthrough has the right line numbers, marks the right stages of the example, and warns if the output changed.
- The posted command gives the posted output in `sh`, in `bash` and at a bash prompt.
- Time limits work, no process or folder is left after a timeout or Ctrl-C, and files that `--file` names don't change.
- Each failure gives the right one of exit codes 1 and 2.

## The code
NOTES.md has the program's rules. To check a change, run `stet prove --thorough` and then `stet test --thorough --scripts`.

A question passes through these modules in src/, in the order that main.stet calls them.

1. options.stet checks the command line, pipeline.stet splits the pipeline, and sample.stet numbers the lines of the input and the files.
2. search.stet finds an example. guesses.stet and joins.stet guess at a missing line's sources, and shrink.stet and records.stet remove lines. effect.stet judges their trials, which lab.stet counts and runner.stet runs.
3. confirm.stet runs the example again. launch.stet starts its stages, taps.stet records its pipes, and blame.stet finds the stage that loses a line.
4. walkthrough.stet writes it up.

The scripts in test/ try the built program on real pipelines. Each says at its top what it checks, and they share test/helpers.sh. src/proofs/ has lemmas, and proofs/found/ has proofs that `stet prove` saved.
