# Reviews

## 2027-01-08, at d916d73

One bug was found, and only on narrow phones.

### What was tried

The built site was driven in Chromium, by mouse, touch and keyboard, in windows from 320 to 1920 wide.

- **The rules,** against a model written for this review, in about 170 random arranged duels with random odds. In about 1,000 positions, the offers for one piece, their numbers and marks, the tally and the turn all agreed, through From here and through Undo, reload and Redo. In about 250 moves at Easy and Fair, the computer never missed a win, or allowed one that it could have stopped.
- **Thinking time,** for Heaven at Hard, in about 670 random arrangements and a search for slower ones.
- **Saves** that were cut short or named moves that aren't allowed, full storage (which the page reports), no storage, no workers, and two tabs.
- **Doing things twice:** double clicks on a cell and on Arrange, and a dozen hints that were each overtaken. Also the keys behind a dialog, and where the buttons go as a duel ends.

### Bugs

**1. On a phone 360 wide, a tap that's meant for Undo can land on Play again, and erase the duel.**

- **Input:** use a touch screen of 360 by 800, scrolled to the top. With a friend in The Ring, step to h3 and send 3 to f5. Begin From here, with Command Heaven at Easy. March g4 to h4, which lets the computer win. Aim 5 pixels above the lower edge of Undo while it thinks, and tap there just after its move, about 0.7 seconds later.
- **The right answer:** the tap undoes the march or does nothing, and the duel is kept. README.md says that no button appears under a click that was meant for another as a duel ends, and 53a0b16 mended the same loss before.
- **What it did:** Undo was from 641 to 685 pixels down, and Play again appeared from 675 to 719, over the lowest 10 of Undo's 44. The tap began a new duel, with an empty chronicle and with Undo and Redo both disabled. A reload didn't bring the old one back.
- It did the same at 360 by 740 and 340 by 700. The buttons didn't overlap in this position at Fair or Hard, or at 320, 375 or 390 wide. A tap in the middle of Undo was safe.

### For the owner to decide

These were seen too. Each may be as you want it, so none is counted as a bug.

1. **Should a forgotten tab be able to replace a longer duel?** Step to h3 with a friend, open a second tab, play four more moves there, and close it. One Undo in the first tab replaces the save with no warning, and those four moves are gone. README.md gives this rule.
2. **Should the dialog warn before it replaces a start From here that nobody has moved in?** Begin From here, and then begin The Ring. There's no warning, since there's nothing to undo, but that position isn't My own and can't be had again. The duel that led to it has already gone.
3. **Should Pause last?** Pause a watched duel, open a trial and go back, and it plays on, though arranging keeps the pause. It also plays on in any new tab, which saves those moves. A watched duel has no Undo, so the paused position is lost.
4. **Should a double click on a cell make two moves?** With a friend in The Ring, step to h3 and h2, pick g4, and double-click h3. The guard marches, and the second click has the Monkey King push him, into a cell where he can be captured. Undo takes it back.
5. **Is 9 seconds too long for a march at Hard?** README.md names 4 to 5. It took 9, on a busy machine, when Heaven opened with guards at a1, a2, b4, b6, c1, d7, d8, e3, f8, g2, h4 and i3, doubles of 2 at d6, g4 and g6, and doubles of 1 at d1, d3, e4, f2, h1 and i1. Nothing slower was found, and only two of the random arrangements took over 4.
