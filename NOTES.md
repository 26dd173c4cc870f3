# Notes

## Rules that must always hold
Every rule here about the input's lines covers the lines of the files that `--file` names, and "the whole input" includes the whole files.

1. My example has only lines of my input, unchanged and in their original order.
2. The example that I post has really been run, and showed the effect.
3. If I'm told that every line is needed, by the walkthrough or by exit code 0 (apart from `--help`), the example was run without each one, and lost the effect. If I'm not, the budget ran out, such a trial gave no answer, or it showed that a header isn't needed.
4. A trial that times out counts neither for an effect nor against it.
5. The search never runs more trials than I allowed.
6. Someone who pastes the posted command gets the posted output, unless the pipeline's output changes from run to run, or it depends on a variable that it doesn't set first. The command gives the same output at a bash prompt as in a bash script. With `--file` it needs none of my files, unless the pipeline reaches outside its folder.
7. No process that a trial started is left running, even after Ctrl-C.
8. If I'm told at which stage the whole input loses my line, a finished run of the whole input lost it there, and no later stage would write the line, even if left to finish.
9. If the confirming runs gave different output, the walkthrough tells me, and otherwise it doesn't.
10. With `--file`, neither a run nor pasting the posted command changes my files, unless the pipeline reaches outside its folder. No run sees what another wrote in its folder, and no run's folder is left behind.
11. With `--header`, no posted command lacks a header, or has another line in its place. Without it, no line is treated as a header.
12. Each stage is shown writing what it writes in the real pipeline.

## Other rules
These are the ones that neither SPEC.md nor README.md gives.

### Pipelines and trials
- A line is compared byte for byte, as a whole line of the last stage's standard output. A last line counts even with no newline. Input lines keep their own endings.
- Commands joined by `;`, `&`, `&&`, `||` or a newline go in `{ …; }`, and then count as one stage. So does a command with a here-document. `|&` and a leading `!` are refused, and so is a syntax error, before any trial.
- A run that ends by itself is evidence whatever its exit code, since grep fails when it selects nothing, and a stage that crashes may be the explanation.
- Some shells, such as bash, replace themselves with a pipeline of one command, so its crash counts as a killed shell, which is no evidence. Under dash, or with `| cat` added, it's evidence.
- A run lasts until every process that it started has ended, so a pipeline that leaves one in the background times out.
- A line stays in the example if removing it makes a trial time out or get killed. The walkthrough then says that it may not be needed.
- If the whole input times out, there's no search. If it doesn't give the line, or nothing produces a missing line, it's run once more, outside the budget, to show each stage's first error.
- After SIGINT, SIGTERM or SIGHUP it stops the trials, prints no walkthrough and ends by that signal.

### The walkthrough
- Each set of lines that's shown is confirmed by two runs, of which the second is *tapped*, to record every pipe. If their last stage's standard output differs in any byte, shown or not, the last paragraph ends by saying so, once. The exit code stays. The run that sees where the whole input loses a line isn't compared, even if the input is that one line.
- `$$` is the same in every stage of a run. A tapped run of several stages whose shell is killed confirms nothing.
- In a tapped run, a stage only learns that the next has ended when it next writes. So one that waits for that without writing, as `tail -f` does, times out.
- A stage is only said to lose the line if it got to write all of its output. If it was *cut off*, as the next stage stopped reading first, the walkthrough says that instead.
- Within the example, a stage that changes the line is marked as losing it, and one that changes it back as making it appear.
- A pipe shows at most 1 KiB for each line that `--show` allows, and the walkthrough says when it's cut short.
- If any pipe has characters that can't be seen, every pipe is shown with escapes.
- A pipeline that has such characters, even a tab that only indents, is posted as `eval "$(printf '%b' …)"`, and those of its stages are shown with escapes. One that begins with `time` is posted in that way too. So is one whose `!`, or `^` at the start of a line, a bash prompt would expand, or might where its quoting is odd. The stages of those are shown as typed.
- The walkthrough names the shell, and the first of LC_ALL, LC_COLLATE and LANG that's set.

### With `--missing`
- A suppressed line's example has two runs, and a line is removed from both. It's needed if the first run then no longer produces the missing line, or the second does.
- The lines that produce a suppressed line are chosen first, and kept. So `--missing c 'sed -n 2p'` on c, a, c, c posts all four as needed: lines 3 and 4 produce it, though without line 4, lines 1 and 3 would.
- Without `--from`, guessing at a missing line's sources gets up to half of the budget, even if that takes minutes. The line that "should have" produced it is then an identical input line, or else the first that has all of its words. With `--from`, only that line is tried.
- For a walkthrough that only follows one lost line, the whole input is run once more, and it names the last stage that's given the line and doesn't write it. It says instead that the whole input may lose it elsewhere if there's no such stage, or that stage was cut off, or the run times out, has a stage killed other than by being cut off, or gives the line after all. In that run, what a stage was in the middle of writing when it was cut off isn't a line.
- If a stage after the one to be named was cut off in that run, the whole input is run again, with the one to be named and all later ones left to finish, and the second run decides. If a later stage other than the last leaves some of its input unread there, a stage is only named if the example shows it given the line and writing nothing.
- In a run of the whole input, a stage that exits with 129 to 192 counts as killed, since that's how dash reports a command that was, and it can't be told from `exit 137`.

### With `--file`
- A NAME is read once, at the start, and may be a link. It exits with 2, before any run, if a NAME has a slash or a character that can't be seen, or is given twice. A space can be seen, since names are quoted. A NAME that begins with a dash is joined to its option, as in `--file=-n`.
- A FILE of `-` reads standard input even if that's a terminal.
- A run's stages share its folder, where each named file has that run's lines, even if there are none. It exits with 2 if it can't make the folder or write them. A relative `--shell` is still found from the current folder.
- The folder is removed after a timeout or Ctrl-C too, and even if the pipeline made it read-only.
- The input and the files share one budget, and lines of one may suppress a line of another. A last line with no newline never runs into another file.
- `--missing` guesses at a line that's joined from one line in each of two 5,000-line files, where no other line has their key. That takes seconds, even with 400 columns.
- `--from NAME:N` is split at the last colon, and `--from N` is always a line of the input. It exits with 2 if there's no such named file or line.
- Wherever lines are numbered, the input comes first, then the files in the order given, leaving out any with no lines there.
- Each posted command writes every named file, in that order and spelled as the input is.
- If the pipeline has `$dir`, `${dir` or `${#dir`, the posted command has `unset dir` after its `cd`, since the runs never had that variable.

### With `--header`
- A first line is a header even if it's blank or the only line. An empty input or file has none.
- Headers are numbered with the other lines, and `--from` counts a header as line 1.
- For a suppressed line, the headers are among the lines that first produce it, and never among those that are added. So a line that a header alone suppresses gets a walkthrough that only follows one lost line.
- Such a walkthrough runs its line with the headers, numbers just that line, and says "even with nothing else but headers". The line may itself be a header.
- `--missing` makes the same guesses as it would if the headers weren't there, joins included, and tries each with every header.
- Once no other line can be removed, the example is tried without each header in turn, within the budget. No other trial lacks one. If such a trial gives no answer, that header may not be needed, like any other line.
