# Notes

## Open questions about the spec
- **What does it mean to "suppress" a line?** Empty input lacks almost any line, so mere absence would always give an empty example. We take it to mean that some of the example's lines produce the line on their own, and that it's gone once the others are added. The effect is both halves together. If no lines are found that produce it, the example is the one input line that should have, and shows where that's lost.
- **What if removing a line makes the pipeline time out?** The spec promises that every line is needed unless the budget ran out, and also that a timeout is never evidence. Here both can't hold. The second wins: the line stays, and the walkthrough and the exit code say that it may not be needed.

## Rules that must always hold
1. My example has only lines of my input, unchanged and in their original order.
2. The example that I post has really been run, and showed the effect.
3. If I'm told that every line is needed, the example was run without each one, and lost the effect. If I'm not, the budget ran out or such a trial gave no answer.
4. A trial that times out counts neither for an effect nor against it.
5. The search never runs more trials than I allowed.
6. Someone who pastes the posted command gets the posted output.
7. No process that a trial started is left running, even after Ctrl-C.
