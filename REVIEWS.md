# Reviews

## 2027-01-09, of ca00ed4

Two bugs, both in opening a copy. Each case below was seen in the page, and starts from a fresh example tree with a limit of 20%.

### Bugs

**1. Going back to a copy promises that a kept branch stays kept, and then advises a cut that takes it.**

- Input: Save a copy. Add a dead side branch C1 to C. On Cut, tick off A1 and press "I'd rather keep C1". The advice is now F, H and A2. Open the copy. The question says "A branch that you're keeping stays kept." Say yes.
- Right answer: C1 is still kept, so C isn't advised. The question says so, and README.md says that going back doesn't undo a later wish to keep a branch. If a branch that was described since the copy is meant to go even when it's kept, the question mustn't promise otherwise.
- What it did: C1 is erased and nothing is kept, without a word. Cut 3 is "C rubs against B", which takes C1 off the real tree.

**2. Opening a second copy removes the first tree's warning about its limit.**

- Input: Set the limit to 10%. Save a copy of the example, and one of a second tree. In an empty browser open the first and then the second, as on moving to a new phone. Go to the example from the first screen, with no reload.
- Right answer: It still says "This copy was saved under a limit of 10%. The limit here is 20%". README.md says that both limits stay on the tree's screen until they're the same, or the page is reloaded.
- What it did: The warning is gone, and the advice is A1, F, C and H, for 19.1%. Only the copy that was opened last has one. If that was saved under 20%, no tree has.

### For the owner to decide

These follow README.md, but could hurt a tree.

1. **An old copy brings back branches that were cut last year, and the question doesn't say so.** Save a copy, report B as cut, start the new year, and go back to the copy. B stands again, and cut 3 is "C rubs against B", which SPEC.md rules out for the real tree. The advice shows 19.1%, and takes 26.1% of the wood that's really there. The same happens before the new year is started, while B's cut is still on record, with a copy that was saved a year later on a phone that never heard of it.
2. **A muddled answer about a cut branch outlasts going back, so too little wood is counted** (open question 1). Save a copy, make D 10 cm long, report it as cut, and go back. D counts as 1.2% and not 13.0%. The advice shows 14.7% in all, and really takes 24.9%. The question does say that what's been cut keeps its answers.
3. **So does an erased side branch.** Save a copy, erase B1, report B as shortened to 75 cm, and go back. B1 isn't counted, even if the copy records it as cut. The advice shows 19.3%, and really takes 21.7%.
4. **A reused tag hides one of the copy's branches.** Save a copy, erase D, describe a dead twig, which gets the tag D, report it as cut, and go back. The copy's D, a sound main branch, doesn't come back.
5. **A cut that was undone comes back, and the question doesn't say so** (open question 1). Tick off A1 and F by mistake, save a copy, undo both, and go back. F's canker is shown as dealt with.
6. **A new browser is at 20%, whatever the designer set,** and a reload ends the warning that a copy was saved under less.

### Tried, with nothing found

- 60,000 generated histories of 25 steps, with answers, ticked and reported cuts, shortenings, Undo, keeping, new years and going back to any earlier copy. None panicked, passed the limit by separate arithmetic, cut both of a pair, or left damage unmentioned.
- Copies with odd names, a byte order mark, the same copy twice in one file, a copy inside a list, and 200,000 open brackets. Choosing the same file again after a no, and Back during the question.
- A full store, which the page reports. Double clicks, 300 random steps, a phone's screen and the handout.
- Trees of 72, 160 and 300 branches. The largest took 11 s in all to open, cut once and show its result.
