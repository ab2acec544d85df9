# Reviews

## 2027-01-09, a second look, of a4c92e7

The review below looked mostly at copies, so this one looked at the order of the advice, the designer's link and the browser. It found three more bugs. Each case was seen in the released page in Chromium, and starts from a fresh example tree with a limit of 20%, unless it says otherwise.

### Bugs

**1. After a crash, the designer's link says that it has set the limit, and hasn't.**

- Input: Tick off A1, and kill the browser within 30 seconds (SIGKILL, to all its processes). Start it again at the designer's link, `?limit=10`, and go to the example's Cut screen.
- Right answer: The limit is 10%, and the advice is F and H, for 8.8% in all. README.md says that the link sets the limit, and SPEC.md that live wood stays within it.
- What it did: It says "Your designer's yearly limit is 10%", but the limit stays at 20%, as the button at the top shows. The advice is F, C and H, for 19.1%. The link's limit has gone from the address, so a reload can't set it. The cut itself survives. After a normal exit, or a kill 75 seconds after the cut, the link works.

**2. A split is cut in place of canker that the limit had room for.**

- Input: Make C and G "Split or torn". Add G1 to G, cankered, 18 mm thick and 100 cm long. The advice is A1, F, G with G1, and A2. Now add a dead side branch C1 to C. Leave every other answer as it's offered.
- Right answer: G1's canker still goes this winter, alone or with G. README.md says "Dead wood comes first, then canker, splits". After F, 13.8% is left, and G with G1 takes 8.0%.
- What it did: The advice is A1, F, C for its split (9.9%) and A2 for shooting straight up. G1 no longer fits, so its canker stays for a year. Result doesn't mention that canker, and lists only "G is split or torn" for next winter. The Cut screen names it once every cut is made.

**3. Crowding a branch that's shortened that winter still gets a sound branch cut, under another reason.**

- Input: Set the limit to 30%, and describe this tree, with no rubs. Both splits are at the base.

  | | Starts | Points | Slope | Size | Health |
  |-|-|-|-|-|-|
  | A | 120 cm | south-west | Upright | 26 mm, 110 cm | Sound |
  | A1 | 80 cm | north-east | Rising | 14 mm, 50 cm | Split |
  | B | 65 cm | east | Drooping | 16 mm, 145 cm | Split |
  | C | 80 cm | east | Upright | 16 mm, 70 cm | Sound |

- Right answer: C stays, since B is shortened. README.md says that crowding a shortened branch "can't tip the scales for another fault", and the ticket that no sound branch is cut to make room for a stub. With C at 105 cm, where it doesn't crowd B and nothing else differs, the advice is A1, and B shortened to 25 cm. Cutting C then "would cost more in wood and balance than it would cure".
- What it did: The advice is A1, then "C shoots straight up" (12.9%), then B shortened to 95 cm. So the sound branch goes, and 70 cm more of the split one stays. It's rare, at 11 of 900,000 generated trees.

### For the owner to decide

These follow README.md, or it's silent on them, but they could hurt a tree.

1. **A small cut in autumn closes the next winter.** Make all four cuts on January 9. On October 16, report B1 as shortened by 5 cm, which is 0.3%. The next January the page says "Put the saw away. That's all for this winter", and no fresh limit opens until August 16. Result still lists A2 under "Next winter".
2. **A stage can cut at the very edge of canker, which then counts as cured.** Put F's canker at 55 cm, and set the limit to 3%. The advice is to shorten F to 55 cm, "with less sound wood to spare", when there's none. F is then sound, and isn't on the list to watch.
3. **Canker that falls with another cut gets no warning.** Make G split, and add a cankered G1 to it. "Take off G" says "including G1", but not that G1 has canker. Nor does it say to disinfect the blade and not to compost the wood, and the next cut is on sound wood.
4. **An old tab turns a shortening into a lost branch, with no warning.** Put F's canker at 60 cm, report D as shortened to 100 cm, and set the limit in a tab that has the version from before shortening (1ac79c1). D then counts as taken off, and the advice takes all of F where it had shortened it to 45 cm.
5. **One visit with a fast clock can hand back the year's limit.** Cut A1 and F, start the new year under a clock that's years ahead, and put the clock right. The next day 18.7% more is advised, on top of F's 6.5%, and Undo can't bring the cuts back.
6. **On a phone, picking a branch low in the list shows none of its buttons.** At 360 by 640, pick H. "I've cut this" and "Change" are above the list, out of sight, so a real cut could go unreported.

### Tried, with nothing found

- 940,000 generated trees of orchard sizes, with this winter's and next winter's advice. None panicked, took a branch that another was cut to make room for, cut a damaged branch for a lesser fault, or left a faulty branch unaccounted for. Some shorten a side branch that a later cut takes whole, which wastes only a cut.
- The released site in a folder, and its link for clients from there. Killing the browser after cuts, which were always kept. A browser that blocks storage, which the page reports.
- Printing in dark mode, three other browser languages, the time zones on each side of the date line, and Enter held down on a cut, on "I've cut this" and on "Erase".

## 2027-01-09, of ca00ed4

Two bugs, both in opening a copy. Each case below was seen in the page, and starts from a fresh example tree with a limit of 20%.

### Bugs

**1. Going back to a copy promises that a kept branch stays kept, and then advises a cut that takes it.**

- Input: Save a copy. Add a dead side branch C1 to C. On Cut, tick off A1 and press "I'd rather keep C1". The advice is now F, H and A2. Open the copy. The question says "A branch that you're keeping stays kept." Say yes.
- Right answer: C1 is still kept, so C isn't advised. The question says so, and README.md says that going back doesn't undo a later wish to keep a branch. If a branch that was described since the copy is meant to go even when it's kept, the question mustn't promise otherwise.
- What it did: C1 is erased and nothing is kept, without a word. Cut 3 is "C rubs against B", which takes C1 off the real tree.

**2. Opening a second copy removes the first tree's warning about its limit.**

- Input: Set the limit to 10%. Save a copy of the example, and one of a second tree. In an empty browser open the first and then the second, as on moving to a new phone. Go to the example from the first screen, with no reload.
- Right answer: It still says "This copy was saved under a limit of 10%. The limit here is 20%". README.md says that both limits stay on the tree's screen until they're the same, or the page is reloaded.
- What it did: The warning is gone, and the advice is A1, F, C and H, for 19.1%. Only the copy that was opened last has one. If that was saved under 20%, no tree has.

### For the owner to decide

These follow README.md, but could hurt a tree.

1. **An old copy brings back branches that were cut last year, and the question doesn't say so.** Save a copy, report B as cut, start the new year, and go back to the copy. B stands again, and cut 3 is "C rubs against B", which SPEC.md rules out for the real tree. The advice shows 19.1%, and takes 26.1% of the wood that's really there. The same happens before the new year is started, while B's cut is still on record, with a copy that was saved a year later on a phone that never heard of it.
2. **A muddled answer about a cut branch outlasts going back, so too little wood is counted** (open question 1). Save a copy, make D 10 cm long, report it as cut, and go back. D counts as 1.2% and not 13.0%. The advice shows 14.7% in all, and really takes 24.9%. The question does say that what's been cut keeps its answers.
3. **So does an erased side branch.** Save a copy, erase B1, report B as shortened to 75 cm, and go back. B1 isn't counted, even if the copy records it as cut. The advice shows 19.3%, and really takes 21.7%.
4. **A reused tag hides one of the copy's branches.** Save a copy, erase D, describe a dead twig, which gets the tag D, report it as cut, and go back. The copy's D, a sound main branch, doesn't come back.
5. **A cut that was undone comes back, and the question doesn't say so** (open question 1). Tick off A1 and F by mistake, save a copy, undo both, and go back. F's canker is shown as dealt with.
6. **A new browser is at 20%, whatever the designer set,** and a reload ends the warning that a copy was saved under less.

### Tried, with nothing found

- 60,000 generated histories of 25 steps, with answers, ticked and reported cuts, shortenings, Undo, keeping, new years and going back to any earlier copy. None panicked, passed the limit by separate arithmetic, cut both of a pair, or left damage unmentioned.
- Copies with odd names, a byte order mark, the same copy twice in one file, a copy inside a list, and 200,000 open brackets. Choosing the same file again after a no, and Back during the question.
- A full store, which the page reports. Double clicks, 300 random steps, a phone's screen and the handout.
- Trees of 72, 160 and 300 branches. The largest took 11 s in all to open, cut once and show its result.
