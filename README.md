# whyline: Why This Line Came Out

Give it a shell pipeline, some input and one puzzling line. It reruns the pipeline on subsets of the input until only a few lines are left, and prints a Markdown walkthrough, ready to post: a command that repeats the example, and what passes through each pipe.

It's for Linux, and needs /proc. `stet build` writes the program to tmp/main, which is called `whyline` here.

```sh
printf '%s\n' pear apple fig apple plum apple fig > fruit

# Why did this line come out? (Lines 3 and 7 are enough.)
whyline --line fig 'sort | uniq -d' fruit

# Why didn't this one? (It comes out of line 5, until lines 3 and 6 are added.)
whyline --missing plum 'sort -u | head -n 2' fruit

# --trim ignores the padding that uniq -c adds.
whyline --trim --missing '2 apple' 'sort | uniq -c' < fruit

# Where is input line 3 lost? (On its own at uniq, but with the whole input at head.)
whyline --missing fig --from 3 'sort | uniq -d | head -n 1' fruit
```

Only the standard input and the files that `--file` names are shrunk and posted. **The pipeline runs up to thousands of times, several at once, and with all of your rights.** Use only commands that you trust and that are safe to repeat. Without `--file` they run in the current folder, so pass `--jobs 1` if they write to a file, unless it's named with `$$`.

**Without `--file`, a file that the pipeline writes is overwritten, and ends up with only the example's output, even if it's your input.** `whyline --line fig 'sort | tee fruit' fruit` leaves one line in `fruit`. Work on a copy, or name the file with `--file`.

The pipeline has to be a single one, and some valid syntax is refused, such as bash's `&>` outside braces. Putting a stage in `{ …; }` often helps.

| Option | Default | |
|-|-|-|
| `--file NAME` | | A file in the current folder that the pipeline reads. It may be repeated |
| `--header` | | The first line of the input and of each named file is a header, which every example keeps |
| `--from [NAME:]N` | | With `--missing`, the line of the input, or of that file, that should have produced it |
| `--trials N` | 2000 | The budget for the search. Up to four more runs confirm the example, and see where the whole input loses a line |
| `--timeout TIME` | 10s | The time limit for each run |
| `--jobs N` | 4 | How many trials run at once. More jobs use up the budget sooner |
| `--show N` | 40 | The most lines to show from each pipe. The example's input and files are always given in full |
| `--shell PROGRAM` | sh | Use `bash` for syntax such as `<(…)` |

| Exit code | |
|-|-|
| 0 | It printed a walkthrough, and every line of the example is needed |
| 1 | It found no example, or couldn't confirm one |
| 2 | The command line is wrong, or it couldn't read the input or a named file, run the pipeline or write the output |
| 3 | It printed a walkthrough, but some lines may not be needed, as the budget ran out or trials timed out. Or it has a header that isn't needed |
| 4 | It printed a walkthrough that only follows one lost line. `--missing` found no lines that produce the line, so it shows the one that should have, and says where the whole input loses it if a run shows that |

Headers aside, the example is one that no single line can be removed from, which isn't always the smallest there is. `--missing` has to guess which lines would produce the missing one, and may not find any even though some exist.

If the pipeline reads records of a fixed number of lines, as `xargs -n5` and `awk 'NR % 7 == 0'` do, a line that comes from one record gets one record's worth, and any headers. That goes for records of **up to 16 consecutive lines,** in 5,000 lines of the input or a named file, within the default budget. With longer records, or lines that `sort` has mixed first, the example may keep many more.

The posted command works at a bash prompt as it does in a script. If bash would expand a `!` in the pipeline, as in `sed "/plum/!d"`, it's posted by `eval`. A reader may get other output if the pipeline depends on a variable that it doesn't set first, such as an exported `PAT`, `LC_CTYPE` or the one in `$((dir+=1))`.

Each example is run twice more to confirm it. If those runs print different bytes, as with `date` or `shuf`, the walkthrough ends by warning that a reader's output may differ. A change that those runs don't show goes unnoticed, such as a date that only changes tomorrow. Trials that share a file are also only caught if it shows in those runs.

## Pipelines that name files
Give `--file` for each file that the pipeline reads. The files shrink along with the input, and the posted command writes them in a temporary folder, so a reader needs none of yours.

```sh
printf '%s\n' '1 pen' '2 ink' '3 pad' > orders
printf '%s\n' '1 ann' '2 bob' '3 cy' > users
printf '%s\n' zed bob > banned

# Why did this line come out? (Line 2 of each file is enough.)
whyline --file orders --file users --line '2 ink bob' 'join orders users'

# Why didn't it here? (It comes out of those two lines, until line 2 of banned is added.)
whyline --file users --file banned --missing '2 ink bob' \
  'sort | join - users | grep -vFf banned' orders
```

Finding a missing line that's joined from two files is a guess. It may miss when the key isn't printed or is spelled differently in each, or the line is computed.

With no FILE, the input is still standard input, or is empty if that's a terminal.

Each run starts in a new folder under `$TMPDIR` or /tmp, which holds only the named files, and is removed afterwards. So a file that you forgot to name fails for you, and not for your reader. It isn't a sandbox, and a pipeline can still reach outside that folder. Killing the program outright, as a second Ctrl-C does, may leave a folder behind.

**A stage is only "given" what comes through its pipe,** since nothing shows which stage reads a file. So `grep -v bob users` is never said to lose the line `2 bob`. Write `cat users | grep -v bob` to see that.

## Tables with a header
If the pipeline skips a header, shrinking would drop it and let some row take its place. With `--header`, the first line of the input and of each named file stays in every example and every posted command, even if that file gives no other line. An empty input or file has no header.

```sh
printf '%s\n' name,qty pear,3 fig,2 plum,7 fig,5 > stock

# Why did this line come out? (Lines 1, 3 and 5 are enough.)
whyline --header --line fig 'tail -n +2 | cut -d, -f1 | sort | uniq -d' stock

# Where is line 4 lost? (It's run with nothing else but the header, which counts as line 1.)
whyline --header --missing plum,7 --from 4 'tail -n +2 | grep -v ^p' stock
```

For a suppressed line, the headers are among the lines that first produce it, and never among those that are added.

The example is also tried without each header. **If it works without one, that header still stays,** but the walkthrough says that it isn't needed, and the exit code is 3.

## What's proved
These hold whatever the trials return, even for a pipeline that acts at random. They don't cover a run in which the program itself crashes, and they don't promise that there's a walkthrough at all. With `--file`, what's said of the input's lines covers the files' lines, and "the whole input" includes the whole files.

A *trial* is one run of the pipeline on some of the lines. A *tapped run* also records what passes through each pipe. Where a rule is about the lines that a walkthrough names or posts, the choice of lines is proved, and writing out their numbers and their text is only tested.

**The example's lines**
- The input and each file are cut into lines after each newline and nowhere else. No byte is lost or changed, and no line runs from one file into the next.
- The example's lines are lines of the input, in order and without repeats.
- A trial starts the shell once. Its standard input is just the lines that were chosen from the input, unchanged. A tapped run is given the same.
- With `--file`, each trial and each tapped stage starts in a folder where every named file has been saved with just its own share of that run's lines, even if that's none.
- One `printf` is made for the input and one for each file, each from just its own lines of the example. Putting them together as the posted command, each under the right name, is only tested.

**Headers**
- With `--header`, the headers are exactly the first line of the input and of each file that isn't empty. Without it there are none.
- Every run that a walkthrough shows has every header, including the one that first produces a suppressed line. The bytes that each posted `printf` is made from begin with the whole header of that input or file.

**What counts as evidence**
- A trial counts for or against an effect exactly if the system says that its shell exited, and that all of its output was read. One that times out, or whose shell is killed, never counts. It does count if only a command in it is killed, and the shell then exits.
- Each set of lines gets the outcome of a trial of those same lines.
- However the output is cut into pieces, the line is spotted exactly if splitting the whole output into lines would find it, with or without `--trim`.
- A trial of exactly the example's lines showed the effect. For a suppressed line, one trial showed it coming out, and another showed it gone.
- If the search gives up because the line is or isn't in the output, or the whole input timed out, that's what a trial of the whole input showed.

**Whether every line is needed**
- An example is only called *minimal* if, for each of its lines, headers included, a trial without that line lost the effect.
- A suppressed line's example has two runs, and a line is removed from both. The effect is lost if the first no longer produces the missing line, or the second now does. Other ways to divide the remaining lines between the two runs aren't covered.
- If an example isn't minimal and the search had trials left, each of its lines was still tried. Removing it lost the effect, or made a trial time out or get killed, or showed that it's a header that isn't needed.
- The walkthrough's last paragraph says "Removing any one input line…" of a minimal example that has any lines. Of one that isn't minimal, it says instead that the budget ran out, or which headers it works without and which lines may not be needed.
- Apart from `--help`, exit code 0 means that the walkthrough was written in full, and that its example is minimal. Exit code 3 means that it was written, and its example isn't known to be minimal. Exit code 4 means that it was written, and only follows one lost line.

**Where the whole input loses a line**
- A walkthrough that only follows one lost line says so.
- It names stage N exactly if the record of the last tapped run of the whole input shows all of these:
  - That stage was given the line, and neither it nor a later stage wrote it.
  - Neither it nor a later stage was *cut off*, which is when a stage is stopped because the next one has stopped reading.
  - None of their output was left unread, except by the last stage. That isn't asked of a stage that's known to drop the line.
  - No stage was killed, other than by being cut off. An exit code from 129 to 192 counts as killed.
- If that run gave no record, it names no stage.

If `head` cuts off a stage after the suspect, the whole input is run again with those stages left to finish. A stage is known to drop the line if, in the example, it's given the line and writes nothing. Those two are only tested. So is making the record, including telling that a run timed out, that output was left unread, or that a stage was cut off or killed.

**That isn't always the stage at fault.** One that only changes the line, as `uniq -c` does, may be named when a later filter drops what it became.

**The budget**
- There's one search, and it runs no more trials than `--trials`, whether or not it finds anything. Confirming an example, with any run of the whole input for it, takes at most four more runs. That the search may use all of `--trials` before it says that the budget ran out is only tested.

**Confirming and showing the example**
- No walkthrough is made unless its example has been run twice more. That both runs show the effect is checked each time.
- What's kept of a pipe, to be shown, is the start of what was recorded there. Its size is given with "only the start is shown" exactly if some wasn't kept.
- A tapped run's checksum, which is used to tell whether the output changed, covers all that was recorded, shown or not.

## What's only tested
- That the search finds a small example, and that `--missing` guesses well. That includes records of up to 16 lines, a line that's joined from two files of 5,000 lines, the time that wide tables take, and that the guesses under headers are the same as without them.
- That main hands the trials the user's pipeline, input, line, `--trim` and time limit, and that the command is `SHELL -c PIPELINE`.
- Which names `--file` refuses, how a name becomes a path, and reading `--from`.
- That each run's folder is new and holds nothing else, that it's removed even after a timeout or a signal, and that your own files don't change. test/folders.sh tries these with real runs.
- Splitting the pipeline into stages, and carrying the bytes between them in the tapped run. That each stage writes there what it does in the real pipeline, with the same `$$` as the others, which test/stages.sh checks under `sh` and `bash`. That a tapped run which times out confirms nothing.
- The rest of the walkthrough's text, including which of the example's own stages it says loses the line, that each pipe's size and lines are put under its stage, when it uses escapes, how it numbers the lines of the input and of each file, and how it spells the input and the pipeline. test/pasted.sh pastes the commands into a real shell, and checks each pipe, the stage that's blamed and that each line is needed. test/pasted_files.sh pastes those of `--file`, with and without the user's files, and test/prompt.sh pastes commands at a bash prompt.
- That the walkthrough warns exactly if the two confirming runs printed different bytes. They're compared by a 64-bit checksum, as the output may be too long to keep.
- Which failures give exit code 1, and which 2.
- Time limits, parallel trials, and leaving no process behind after a timeout or a signal. The scripts in test/ try these on real processes, and on a million lines.

## The code
src/sample.stet numbers the lines of the input and the files as one list, and src/headers.stet takes the headers out of a subset and puts them back. src/search.stet answers the question, using src/guesses.stet, src/joins.stet, src/shrink.stet and src/records.stet. They ask src/effect.stet for verdicts, which runs trials through src/lab.stet and src/runner.stet, each in a folder from src/folder.stet if there are files. Then src/confirm.stet reruns the example, started by src/launch.stet and with src/taps.stet on its pipes, src/blame.stet finds the stage that loses a line in the whole input, and src/walkthrough.stet writes it up. src/history.stet knows what a bash prompt would expand. src/proofs/ has the lemmas about spotting a line, and proofs/found/ has proofs that `stet prove` saved.
