# Reviews

## 2027-01-08, at d916d73

One bug was found, and only on narrow phones.

### What was tried

The built site was driven in Chromium, by mouse, touch and keyboard, in windows from 320 to 1920 wide.

- **The rules,** against a model written for this review, in about 170 random arranged duels with random odds. In about 1,000 positions, the offers for one piece, their numbers and marks, the tally and the turn all agreed, through From here and through Undo, reload and Redo. In about 250 moves at Easy and Fair, the computer never missed a win, or allowed one that it could have stopped.
- **Thinking time,** for Heaven at Hard, in about 670 random arrangements and a search for slower ones.
- **Saves** that were cut short or named moves that aren't allowed, full storage (which the page reports), no storage, no workers, and two tabs.
- **Doing things twice:** double clicks on a cell and on Arrange, and a dozen hints that were each overtaken. Also the keys behind a dialog, and where the buttons go as a duel ends.

### Bugs

**1. On a phone 360 wide, a tap that's meant for Undo can land on Play again, and erase the duel.**

- **Input:** use a touch screen of 360 by 800, scrolled to the top. With a friend in The Ring, step to h3 and send 3 to f5. Begin From here, with Command Heaven at Easy. March g4 to h4, which lets the computer win. Aim 5 pixels above the lower edge of Undo while it thinks, and tap there just after its move, about 0.7 seconds later.
- **The right answer:** the tap undoes the march or does nothing, and the duel is kept. README.md says that no button appears under a click that was meant for another as a duel ends, and 53a0b16 mended the same loss before.
- **What it did:** Undo was from 641 to 685 pixels down, and Play again appeared from 675 to 719, over the lowest 10 of Undo's 44. The tap began a new duel, with an empty chronicle and with Undo and Redo both disabled. A reload didn't bring the old one back.
- It did the same at 360 by 740 and 340 by 700. The buttons didn't overlap in this position at Fair or Hard, or at 320, 375 or 390 wide. A tap in the middle of Undo was safe.

### For the owner to decide

These were seen too. Each may be as you want it, so none is counted as a bug.

1. **Should a forgotten tab be able to replace a longer duel?** Step to h3 with a friend, open a second tab, play four more moves there, and close it. One Undo in the first tab replaces the save with no warning, and those four moves are gone. README.md gives this rule.
2. **Should the dialog warn before it replaces a start From here that nobody has moved in?** Begin From here, and then begin The Ring. There's no warning, since there's nothing to undo, but that position isn't My own and can't be had again. The duel that led to it has already gone.
3. **Should Pause last?** Pause a watched duel, open a trial and go back, and it plays on, though arranging keeps the pause. It also plays on in any new tab, which saves those moves. A watched duel has no Undo, so the paused position is lost.
4. **Should a double click on a cell make two moves?** With a friend in The Ring, step to h3 and h2, pick g4, and double-click h3. The guard marches, and the second click has the Monkey King push him, into a cell where he can be captured. Undo takes it back.
5. **Is 9 seconds too long for a march at Hard?** README.md names 4 to 5. It took 9, on a busy machine, when Heaven opened with guards at a1, a2, b4, b6, c1, d7, d8, e3, f8, g2, h4 and i3, doubles of 2 at d6, g4 and g6, and doubles of 1 at d1, d3, e4, f2, h1 and i1. Nothing slower was found, and only two of the random arrangements took over 4.

## 2027-01-08, at 506a746

This review looked where the one above didn't, and found three bugs, all in the page's layout or colors. No code has changed since that review, so its bug is still open too.

### What was tried

The built site was driven in Chromium. Touch screens and high contrast were emulated, so a real phone's figures may differ.

- **Phones that are scrolled down,** with repeated taps on Undo and on a winning Merge, and where Play again appears after a Merge, a Gather or a Redo.
- **Double clicks and taps** on 18 buttons that open or leave a dialog, a trial or the arranging, in eight sizes of window. None did more than one click does.
- **Hints in the trials.** Following them won all eight trials, 300 times each with different seeds.
- **Thinking time for the Monkey King** at Hard, in about 250 random arrangements of up to twelve bodies. The slowest took 1.5 seconds.
- **Interruptions:** leaving the page and coming Back during a search or a hint, a frozen tab, and a worker's script that's missing, cut short, not a script or never sent. Also a damaged My own and list of passed trials.
- **People's settings:** high contrast, reduced motion, Caps Lock, sound through a whole duel, and windows as small as 320 by 256. Also the incense slider by keyboard, and tooltips after an Undo or a hint.

### Bugs

**1. On a phone that's scrolled down to the chronicle, a second tap for Undo can make a move, and lose what could be redone.**

- **Input:** use a touch screen of 390 by 800, in the duel that the page first opens with. Step to h3, h2, h1 and h2, letting Heaven answer, and start again if he captures. Scroll to the end of the page, where Undo is still in sight. Tap the middle of Undo, and tap the same spot 0.8 seconds later.
- **The right answer:** two moves are taken back, and Redo can put both back, as happens when the page is scrolled to the top. Someone who only taps Undo shouldn't make a move or lose one.
- **What it did:** at the first tap, the whole page jumped down 125 pixels, which put the board where Undo had been. The second tap played "12 steps from h1 to g1", and Redo was disabled, after a reload too. So the move that had been undone, and Heaven's answer, were gone.
- It did so in all six tries in which Heaven hadn't captured. Tapping a little right of the middle, it did so in eight of eight at 412 by 915, where one stray move lost the duel on the spot. At 360 by 740, after h3, h2 and h3, it sent 3 to f2 in seven of eight.
- Where no move is on offer under the finger, the second Undo is just missed. So is one that comes within 0.3 seconds.

**2. On a phone, Play again can appear where the winning Merge button was, so that a repeated tap erases the duel.**

- **Input:** use a touch screen of 390 by 800. With a friend in The Ring, step to h3, send 3 to f5, march g4 to h4, and pick h3. Scroll to the end of the page. Tap "Merge into f5 (12)" 10 pixels above its middle, and tap there again 0.6 seconds later.
- **The right answer:** the second tap does nothing, and the won duel stays, with its chronicle and Undo. README.md says that no button appears under a click that was meant for another as a duel ends.
- **What it did:** Merge was from 430 to 466 pixels down, and Play again appeared from 400 to 444. The second tap began a new duel, before the feast had been shown, and a reload didn't bring the old one back.
- A tap in the middle of Merge did it too, at 360, 375, 390 and 393 wide. At 412 by 780 it landed on Undo, and took the win back. A quick double tap, 0.2 seconds apart, was safe.
- This is the same loss as in the first review's bug, but over another button, and at widths that were safe there.

**3. In high contrast, the New duel dialog's chosen options can't be read.**

- **Input:** turn on a high contrast theme, or emulate `forced-colors: active` in Chromium's developer tools. Open New duel.
- **The right answer:** every label can be read, since that's what the setting is for.
- **What it did:** "Be the Monkey King", "Easy", "The Ring" and "The Monkey King twice" were white on cream in the light theme, and black on dark brown in the dark one. The options that weren't chosen were clear. So the level and who opens, which have no pictures, all but vanish once they're chosen.

### For the owner to decide

1. **Should the computer stop waiting for a worker whose script never arrives?** Stall the request for that script, as a bad connection might, and step to h3 and h2. "Mighty Spirit is thinking…" was still there 40 seconds later, with no word of why. When the request fails outright, the page thinks without a worker, and moves as usual.
