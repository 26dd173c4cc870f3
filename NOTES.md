# Notes

## Open questions about the spec
- **Is a stage "killed" if it exits with 129 to 192?** That's how dash, the usual `sh`, reports a command that was killed, and it can't be told from `exit 137`. In the run of the whole input we count it as killed, so the walkthrough says "The whole input may lose it elsewhere", and names no stage.

## Rules that must always hold
1. My example has only lines of my input, unchanged and in their original order.
2. The example that I post has really been run, and showed the effect.
3. If I'm told that every line is needed, the example was run without each one, and lost the effect. If I'm not, the budget ran out or such a trial gave no answer.
4. A trial that times out counts neither for an effect nor against it.
5. The search never runs more trials than I allowed.
6. Someone who pastes the posted command gets the posted output, unless the pipeline's output changes from run to run.
7. No process that a trial started is left running, even after Ctrl-C.
8. If I'm told where the whole input loses my line, a finished run of the whole input lost it there.
9. Apart from `--help`, exit code 0 means that every line of the example was shown to be needed.
10. If the confirming runs gave different output, the walkthrough tells me, and otherwise it doesn't.

## Other rules
- A line is compared byte for byte, as a whole line of the last stage's standard output. A last line counts even with no newline. Input lines keep their own endings.
- A line is "suppressed" if some of the example's lines produce it on their own, and it's gone once the others are added. The effect is both halves together. If no lines are found that produce it, the walkthrough only follows the one input line that should have.
- The lines that produce a suppressed line are chosen first, and kept. So `--missing c 'sed -n 2p'` on c, a, c, c posts all four as needed: lines 3 and 4 produce it, though without line 4, lines 1 and 3 would.
- A line stays in the example if removing it makes the pipeline time out. The walkthrough and the exit code then say that it may not be needed.
- A run that ends by itself is evidence whatever its exit code, since grep fails when it selects nothing, and a stage that crashes may be the explanation.
- A trial whose shell is killed by a signal is no evidence, like a timeout. Some shells, such as bash, replace themselves with a pipeline of one command, so its crash counts as a killed shell. Under dash, or with `| cat` added, it's evidence.
- A run lasts until every process that it started has ended, so a pipeline that leaves one in the background times out.
- The pipeline has to be a single one. Commands joined by `;`, `&`, `&&`, `||` or a newline go in `{ …; }`, and then count as one stage. So does a command with a here-document. `|&` and a leading `!` are refused, and so is a syntax error, before any trial.
- In the tapped run, a stage only learns that the next has ended when it next writes. So one that waits for that without writing, as `tail -f` does, times out.
- If the whole input times out, there's no search. If it doesn't give the line, or nothing produces a missing line, it's run once more, outside the budget, to show each stage's first error.
- Without `--from`, guessing at a missing line's sources gets up to half of the budget, even if that takes minutes. The line that "should have" produced it is then an identical input line, or else the first that has all of its words. With `--from`, only that line is tried.
- A stage is only said to lose the line if it got to write all of its output. If the next stage stopped reading first, the walkthrough says that instead.
- A walkthrough that only follows one lost line says so. The whole input is then run once more, and it names the last stage that's given the line and doesn't write it. It says instead that the whole input may lose it elsewhere if there's no such stage, or that stage was cut off, or the run times out, has a stage killed other than by being cut off, or gives the line after all. In that run, what a stage was in the middle of writing when it was cut off isn't a line.
- Each set of lines that's shown is confirmed by two runs. If their last stage's standard output differs in any byte, shown or not, the last paragraph ends by saying so, once. The exit code stays. The run that sees where the whole input loses a line isn't compared, even if the input is that one line.
- A pipe shows at most 1 KiB for each line that `--show` allows, and the walkthrough says when it's cut short.
- If any pipe has characters that can't be seen, every pipe is shown with escapes.
- A pipeline that has such characters, even a tab that only indents, is posted as `eval "$(printf '%b' …)"`, and those of its stages are shown with escapes. One that begins with `time` is posted in that way too.
- The walkthrough names the shell, and the first of LC_ALL, LC_COLLATE and LANG that's set.
- After SIGINT, SIGTERM or SIGHUP it stops the trials, prints no walkthrough and ends by that signal.
