# A Handful of Monkey Hairs

A duel from *Journey to the West*, as a web page. Twelve guards ring the peach garden. The Monkey King splits into doubles to get past them, and has to pull himself together again before he's surrounded. Play either side against the computer at three levels, play with a friend, or watch. Start from one of three formations, from the position on the board or from an arrangement of your own, and give odds. Eight short trials teach the rules.

    stet run --watch    # serves it at http://127.0.0.1:8080
    stet test --scripts # needs Node 22.15 or later, and Chromium
    stet prove
    stet release        # writes the site to site/dist

It's written in Stet, whose pages are experimental. It has only been tried in Chromium.

## How to play

Pick a piece, and then a marked cell. A number shows how much strength would land there, and the buttons beside the board send less. To merge, use a Merge or Gather button or tag, since clicking a double only picks it. The arrow keys and Enter work on the board, U undoes, R redoes, and H gives a hint.

Unless you choose another start, the Monkey King is one body of 12, and opens with two moves. After the opening, one guard marches one cell for each of his moves, unless none can. No guard may enter the garden.

- **Leap** in a straight line, over anything. Strength 1 goes up to three cells, 2 or 3 up to two, and anything heavier steps one.
- **Split** off any whole part, as far as that part could leap.
- **Merge** into a body that's in sight along a clear line, or if two or more are, stand still and **gather** them all.
- **Push** a row of guards back one cell, with 4 strength for each. They need an empty cell behind them.
- **Surround.** A guard closes the side of a body that he touches and the two next to it, and the edge closes sides too. A body with all six closed is captured at once, even if it moved there itself.
- **The Monkey King wins** with one body of 8 or more in the garden. **Heaven wins** by capturing 5 strength, or by lasting until the incense is out. Each of his moves burns one.

Each cell shows its name, on a dark plate if it's occupied. A body's strength is beside that in red, and it ducks under a Merge or Gather tag. The chronicle fills the rest of the window with whole lines, three at least, and on a narrow screen it's shown in full. Sound starts off.

### Formations and odds

The New duel dialog offers these for any players and level, three to a row. If it doesn't fit the window, it says "Scroll for more" until you reach its end.

| Formation | Guards | Bodies | Who opens | Incense |
|-|-|-|-|-|
| The Ring, which is the default | Around the garden | 12 at i3 | The Monkey King twice | 20 |
| The Pincer | Around the garden | 6 at a3 and 6 at i3 | Heaven | 20 |
| The Watchtowers | b1, b6, c4, d3, d6, e2, e8, f3, f6, g4, h1 and h6 | 12 at i3 | The Monkey King twice | 20 |
| My own, once there is one | As arranged | As arranged | As arranged | As arranged |
| From here, once someone has moved | As on the board | As on the board | Whoever is to move: Heaven, or the Monkey King once | What's left |

- **The odds** are the incense, from 1 to 20, and who opens: the Monkey King twice, the Monkey King once, or Heaven. Choosing a formation resets both to its own. If Heaven opens and no guard can march, the Monkey King moves. With 1 incense he only has one move, so the banner doesn't promise two.
- The dialog opens on the start and odds of this tab's duel, during a trial too. Play again repeats them. Just one formation shows as chosen, even if two have the same pieces.
- **My own** is the last arrangement that was begun in this browser, with the odds that it had then. Only Begin on the arranging board changes it, so Play again doesn't, and nor does giving it other odds in the dialog, or beginning From here.
- **From here** is the position that was on the board when the dialog opened, even if the computer moves meanwhile. During a trial, that's the trial's. It begins a new duel, with an empty chronicle, in which what was captured stays captured. Until Begin, choosing or arranging it changes nothing.
- From here isn't offered if the chronicle was empty when the dialog opened. Nor is it if the duel or trial was over, since no duel may begin that's already won or has no incense. Undo the ending, and it's offered again.
- If this tab's duel began From here or from an arrangement, and My own doesn't have the same pieces, the dialog offers that start too, as "This duel's". That happens to an arrangement when another tab has begun a newer one.

### Arranging

Arrange puts the chosen formation on the board, with the dialog's odds. Pick Guard, Erase or a body of 1 to 12, and a click or Enter on a cell puts that in place of what was there. Clear empties the board, and keeps the odds. Begin starts the duel with the dialog's players and level. It's disabled while any of these applies, and the first shows:

1. A guard stands in the garden.
2. There aren't just 12 guards.
3. The strength isn't from 8 to 12. What's short of 12 starts as captured, and counts toward Heaven's 5.
4. A body is surrounded. Of several, the first by letter and then number is named.
5. The Monkey King has already won.

Meanwhile the duel or trial waits, and nothing is saved. The computer makes no move, a hint on its way is dropped, and U, R, H and Escape do nothing. New duel and Learn by trials are disabled. Cancel gives it all back as it was, with any piece that was picked. A reload drops the arranging, and opens the saved duel.

### Hints, Undo and Redo

- **A hint** picks its piece and strength, and points at the cell. If you pick a piece, put one down, choose a strength, move, undo or redo while it's on its way, it never shows, and you can ask for another at once. If no piece is picked, Escape or a click on an empty cell chooses nothing, so the hint still comes.
- **Undo** takes back your last move, with the computer's answers. It stops at the duel's own start.
- **Redo** puts back just what the last Undo took, at once and with no new thinking. If the computer hadn't answered yet, it answers now. Several Undos are redone in reverse order, as far as the duel's ending. It doesn't bring back the note on what the computer saw.
- Any move that a person makes on the board forgets what could be redone, even if it's the same move, and so does starting afresh. Picking a piece or asking for a hint doesn't.
- A trial has its own Redo, and leaves the waiting duel's alone.

### Pause

A watched duel stays paused until Resume, through any trials and arranging. A trial itself is never paused. A new duel or a reload plays on.

### Nothing moves under a finger

A tap that's meant for one button never begins a new duel or makes a move because the page shifted under it.

- **While a duel or trial is played, undone or redone, the board, Undo, Redo, Hint and Pause stay where they are on the screen.** So the banner has one height, and words that don't fit would scroll inside it. A page that's scrolled down keeps any room that Undo or an ending leaves at its end, until it's scrolled back.
- Play again, and the buttons that follow a trial, have the end of Undo's row to themselves. They take one tap, as soon as they appear. Merge and Gather have their own place too, below the strengths.
- Cancel and Begin on the arranging board go back to the top of the page. For a second and a half, a tap where that button was does nothing.
- A double click is still two clicks. A dialog that closes isn't a shift, so a later tap goes to whatever it was covering.

### High contrast

In a high contrast theme, light or dark, whatever is chosen is filled with the theme's highlight color. That goes for New duel's options, the arranging tools and the strength to send. A disabled button has the theme's color for that, and isn't faded.

### What the browser keeps

- It keeps one duel, with its start, its odds and what can be redone in it. It also keeps My own, and the trials that you've passed. A reload drops a trial in progress.
- A duel that was saved before there were formations opens in The Ring, and one from before there was a Redo opens with nothing to redo.
- A saved duel whose start would be refused gives a new duel in The Ring, with none of its moves. It keeps its players and level, unless the text can't be read at all, as with an incense of 0 or 21. Such a My own isn't offered.
- With one tab open and room to save, a reload keeps every move of the duel. That includes the computer's moves after a save that was damaged.
- If this tab's duel isn't over, and has something to undo or redo, the New duel dialog and the arranging board say that beginning will replace it, during a trial too. It takes no extra click.
- If two tabs play duels, the one that a person changed last is kept, with the computer's answers. A move, an Undo and a Redo each count as a change. The computer's move never replaces a duel that another tab has saved since.

## The two searches

Heaven has about 30 moves, and uses alpha-beta, one to four moves deep. It first throws out each march that would let the doubles win next turn, and never stops looking at a position where they threaten to. The Monkey King has many more moves, and uses a Monte Carlo tree search whose leaves are judged, not played out. Both run in a worker, and the page tells what each one saw.

The wait has two known limits:

- **A march at Hard can be slow.** A move at Hard takes about half a second on one machine, but a march takes longer where many look alike. It took 4 to 5 seconds when Heaven opened The Ring or The Watchtowers, and 9 on a busy machine in the slowest arrangement that has been found.
- **If the request for the worker's script stalls, the computer goes on "thinking"** for as long as it does, with no word of why. If the request fails outright, the page thinks without a worker.

## The rules that it keeps

### Proved

These hold from every start, within three limits:

- **The proofs don't cover the page itself,** which is game.stet and the views. So it's only tested that it shows what the rules worked out, and that each button does its job at the right time. That includes asking the computer and playing its answer, dropping a late hint, saving, and replacing a duel only when you ask.
- **They take the rules of play as given:** the board's shape and its cells' names, how far each move goes, which bodies count as surrounded, when Heaven gets a turn, and what ends a duel. Those are only tested.
- They say nothing of running out of memory, or of code that panics or never ends, unless that's ruled out below.

#### Strength and moves

- **Strength on the board plus strength captured is always 12.** A duel or trial also always has twelve guards, and none is in the garden.
- **No double has less than one whole unit,** and no move panics by trying to make one.
- **A move delivers just the strength that it sends.** Then every surrounded body is captured, and no other, and their strength is added to the count of what's captured.
- A body sees another along a line just when the cells between them are empty, however many they are.
- A duel accepts every move that's allowed, and no other, except while you arrange.
- Whoever's turn it is has a move until the duel ends. Each of the Monkey King's moves burns one incense, and Heaven never moves twice in a row.

#### Starts

- **No duel begins from a start that would be refused,** and every later position follows from its start by the rules.
- A start is refused just when one of the five reasons under Arranging applies. The first of them is given, with the right count or cell.
- A duel begins with its start's pieces and incense, and isn't already over. Heaven moves first just when the odds say so and a guard can march. That "The Monkey King twice" really gives him a second move is only tested.
- **A duel that's begun From here, with its own odds, has the very position that it came from:** the same pieces, tally, side to move and allowed moves. There's such a start just when someone has moved in the duel or trial on the board, and it isn't over. That start is never refused.

#### The moves on offer, and their marks

- Each move on offer is allowed. Its number is the strength that would stand there, before any capture.
- **Each mark on a move is true,** and every move on offer that wins is marked as winning.
- **A march with no mark** captures nothing, and leaves the Monkey King no win in one move.
- **A move of the Monkey King's with no mark** loses no body at once. Nor can Heaven answer it with a capture, except of a body that had no part in the move and was in danger already. It can still lose the duel, as by burning the last incense.
- A body is listed as in danger just when a march could capture it if it were Heaven's turn now. None is listed before the Monkey King's last move.

#### The computer

- **Doubles that could merge into a win are never taken for harmless.** The check for a win in one move finds one just when there is one. At every level, Heaven chooses a march that leaves no such win, if it has any.
- On either side and at every level, the computer takes a win in one move whenever there is one.
- **Its search always ends with an allowed move,** if the duel or trial isn't over. It can only panic by running out of stack, or by counting more positions or visits than a number can hold. How long it takes isn't proved.
- It chooses from a list that has every allowed move, and no other.
- Heaven's search skips lines to save time, but gets the same scores as if it had tried every line to that depth. Each level may misjudge by a set margin, and no march that leaves no win in one move beats the chosen one by more than that. Whether the scores, depths and margins make for good play is only tested.

#### Undo, Redo and saving

- **Undo goes back to just before the last move that a person made,** and keeps every earlier turn. If there's no such move, it changes nothing.
- **Redo gives back exactly what Undo took,** so the same duel or trial, with its whole history and all else that could be redone. Each Redo puts back one move of a person's, and the computer's answers to it.
- After any move there's nothing to redo, and then Redo changes nothing.
- **A duel that's saved and read back is the same duel,** with its start, odds, history, players and level, and all that can be redone. That doesn't promise that the browser still has it, as another tab can replace it.
- **No saved text gives a position that the rules couldn't reach from an allowed start,** at once or by Redo. A start that's refused gives a new duel in The Ring, with nothing to undo or redo.
- Saved moves are replayed up to the first that isn't allowed, and so are those that were saved for Redo. Redo only gets its moves if all the played ones were allowed, and a person is then to move.
- **Playing a trial never changes the duel that's waiting,** what can be redone in it, or whether it's paused. That the computer waits while it's paused, and plays in the trial, is only tested.
- **Until you begin, arranging never changes the duel or trial that's waiting,** its players, its start, what can be redone in it or whether it's paused. A move, Undo and Redo do nothing meanwhile.

### Only tested

- The rules of play that the proofs take as given. rules/model.tests writes them a second time, and compares the two on every move that can be written, in over a hundred positions. It does the same for a thousand starts, allowed and refused.
- Each formation's pieces and odds, what the tools do, and the wording of each refusal.
- **That arranging saves nothing until Begin,** and that the computer, a hint and the keys wait for it.
- **That choosing or arranging From here saves nothing,** and that choosing it leaves the duel and its Redo alone. That the dialog takes the position as it opens, which formations it offers, and that just one shows as chosen.
- What My own is, that it's kept, and that it isn't offered if it would be refused.
- How well the searches play. The judge's figures are worked out by hand, and each commander has to see a win that the one below him misses. The tree search is given wins and traps to find, and is checked by brute force when it's sure.
- That each trial can be won against any defense, by which first moves, and that following the hints wins it.
- That every allowed move is on offer, that an offer sends the strength that you chose, and that each mark is drawn.
- **A hint never changes a choice that was made after asking for it.** Each way to pick a piece, put it down or choose a strength is tried.
- When the New duel dialog and the arranging board warn, and that both work by keyboard and fit a phone. That the dialog fits 1280 by 800 with all six formations, and says on a phone when there's more below.
- That no tag covers a face, a strength or a name, that names are large enough on a phone, and that the chronicle's lines are whole. These are measured in Chromium, in a few positions.
- **That nothing moves under a finger.** taps.tests plays seven duels and trials to their endings and back, on emulated touch screens in eight sizes from 320 to 1280 wide, scrolled at random. It measures the board and the buttons at each step, and that the banner's words fit. In four sizes, it taps again where each button was that leaves a trial, an ending or the arranging. No real phone has been tried.
- **That labels can be read in high contrast.** test/high_contrast.mjs opens the built site in Chromium's emulation of the light and the dark theme, and measures the pixels of eleven screens: the duel, the trials, New duel and the arranging board, with several choices in each. Every label outside the drawings needs a contrast of 4.5, and whatever is chosen has to differ by 3 from what isn't. Pictures of them were looked at too. A real system's themes haven't been tried.
- **That the computer's moves are kept after a damaged save,** for each side that it plays and for bad moves, a bad Redo and a refused start, and that they never replace another tab's.
- That the computer still moves, and a hint still comes, where no worker can be started. A page test can't take the worker away, so it has thinker.stet give no answer without trying one.
- All else that the page shows and does. That includes a duel of 38 moves that's reloaded after each, undone and redone, a save from an earlier build, two tabs at once, full storage, and searches that are overtaken.

Nothing tests how the music sounds, or how faint a name is. That thinker.stet gives no answer when a real browser has no workers, or refuses their script, has only been tried by hand. So has the time that thinking takes.

### Checked as it runs

Saved text is checked as it's read. If it isn't a saved duel, as when it names a double of no strength, the page starts a new one. The start that the dialog or Play again passes on is checked, and one that's refused is a panic, which leaves the duel as it was. Each of the computer's moves is checked against the board that's on the page, and one that isn't allowed there is a panic.

## The code

| In site/src | What it has |
|-|-|
| rules/ | The board, the starts, the moves and the threats, with their claims |
| search/ | The two searches, and the judge that they share |
| rules/proofs/, search/proofs/, play/proofs/ | The lemmas behind their claims |
| play/ | A duel's history, the moves on offer, the trials, an arrangement and the wording |
| game.stet | The state of the duel that's on the page |
| scrolling.stet | How far the page is held open, so that it doesn't jump |
| thinker.stet | The call of a worker, behind a port that tests can answer |
| views/ | The drawings and the controls, each with its styles |

The page uses Stet's look, icons, dialogs, tooltips and shortcuts. It leaves out extra/undo, since a duel already keeps its turns for the chronicle and for saving, one Undo has to take back an answer too, and what can be redone has to be saved as moves. It has no tabs, as trials and duels share one board, and no toasts, as news stays in the banner for as long as it's true.
