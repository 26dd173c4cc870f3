# whyline: Why This Line Came Out

Give it a shell pipeline, some input and one puzzling line. It reruns the pipeline on subsets of the input until only a few lines are left, and prints a Markdown walkthrough, ready to post: a command that repeats the example, and what passes through each pipe.

It's for Linux. `stet build` writes the program to tmp/main, which is called `whyline` here.

```sh
printf '%s\n' pear apple fig apple plum apple fig > fruit

# Why did this line come out? (Lines 3 and 7 are enough.)
whyline --line fig 'sort | uniq -d' fruit

# Why didn't this one? (It comes out of line 5, until lines 3 and 6 are added.)
whyline --missing plum 'sort -u | head -n 2' fruit

# --trim ignores the padding that uniq -c adds.
whyline --trim --missing '2 apple' 'sort | uniq -c' < fruit

# Where is input line 1 lost? (At grep.)
whyline --missing PEAR --from 1 'grep -v r | tr a-z A-Z' fruit
```

The pipeline has to read its standard input, so leave off a leading `cat FILE |`. **It runs up to thousands of times, several at once, in the current folder and with all of your rights.** Use only commands that you trust and that are safe to repeat, and pass `--jobs 1` if they write to a file.

| Option | Default | |
|-|-|-|
| `--trials N` | 2000 | The budget for the search. Up to four more runs confirm the example |
| `--timeout TIME` | 10s | The time limit for each run |
| `--jobs N` | 4 | How many trials run at once |
| `--show N` | 40 | The most lines to show from each pipe. The example's input is always given in full |
| `--shell PROGRAM` | sh | Use `bash` for syntax such as `<(…)` |

| Exit code | |
|-|-|
| 0 | It printed a walkthrough, and every line of the example is needed. Or `--missing` found no lines that produce the line, and the walkthrough follows the one that should have |
| 1 | It found no example, or couldn't confirm one |
| 2 | The command line is wrong, or it couldn't read the input, run the pipeline or write the output |
| 3 | It printed a walkthrough, but some lines may not be needed, as the budget ran out or trials timed out |

The example is one that no single line can be removed from, which isn't always the smallest there is. `--missing` has to guess which lines would produce the missing one, and may not find any even though some exist.

## What's proved
These hold whatever the trials return, even for a pipeline that acts at random.
- The example's line numbers are within the input, in order and without repeats.
- A trial of exactly those lines showed the effect. For a suppressed line, one trial showed it coming out, and another showed it gone.
- If the search calls an example minimal, then for each of its lines, a trial without that line lost the effect. If it says that the budget ran out, no trials were left.
- A trial's result only counts for or against an effect if it says that the pipeline exited, and that all of its output was read. A timeout never counts.
- A search that finds something has run no more trials than its budget.

It's checked on every run that the example shows the effect twice more, and it's proved that no walkthrough is made without that check.

## What's only tested
- Running a trial: turning line numbers into its input, noticing a timeout, spotting the line in its output, and handing its result back.
- That the search finds an example at all, and that a line is only left in doubt when its trial timed out or was killed.
- Splitting the pipeline into stages, recording the pipes, and the walkthrough's text, including that its command reproduces the input byte for byte.
- Time limits, parallel trials, exit codes, and leaving no process behind after a timeout or a signal. The scripts in test/ try these on real processes, and on a million lines.

## The code
src/search.stet answers the question, using src/guesses.stet and src/shrink.stet. They ask src/effect.stet for verdicts, which runs trials through src/lab.stet and src/runner.stet. Then src/confirm.stet reruns the example with src/taps.stet on its pipes, and src/walkthrough.stet writes it up.
