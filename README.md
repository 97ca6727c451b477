# A Handful of Monkey Hairs

A duel from *Journey to the West*, as a web page. Twelve guards ring the peach garden. The Monkey King splits into doubles to get past them, and has to pull himself together again before he's surrounded. Play either side against the computer at three levels, play with a friend, or watch. Start from one of three formations, from the position on the board or from an arrangement of your own, and give odds. Eight short trials teach the rules.

    stet run --watch    # serves it at http://127.0.0.1:8080
    stet test           # needs Node 22.15 or later, and Chromium
    stet prove
    stet release        # writes the site to site/dist

It's written in Stet, whose pages are experimental. It has only been tried in Chromium.

## How to play

Pick a piece, and then a marked cell. A number shows how much strength would land there, and the buttons beside the board send less. To merge, use a Merge or Gather button or tag, since clicking a double only picks it. The arrow keys and Enter work on the board, U undoes, R redoes, and H gives a hint.

Unless you choose another start, the Monkey King is one body of 12, and opens with two moves. After the opening, one guard marches one cell for each of his moves, unless none can. No guard may enter the garden.

- **Leap** in a straight line, over anything. Strength 1 goes up to three cells, 2 or 3 up to two, and anything heavier steps one.
- **Split** off any whole part, as far as that part could leap.
- **Merge** into a body that's in sight along a clear line, or if two or more are, stand still and **gather** them all.
- **Push** a row of guards back one cell, with 4 strength for each. They need an empty cell behind them.
- **Surround.** A guard closes the side of a body that he touches and the two next to it, and the edge closes sides too. A body with all six closed is captured at once, even if it moved there itself.
- **The Monkey King wins** with one body of 8 or more in the garden. **Heaven wins** by capturing 5 strength, or by lasting until the incense is out. Each of his moves burns one.

Each cell shows its name, on a dark plate if it's occupied. A body's strength is beside that in red, and it ducks under a Merge or Gather tag. The chronicle fills the rest of the window with whole lines, three at least, and on a narrow screen it's shown in full. Sound starts off.

### Formations and odds

The New duel dialog offers these for any players and level, three to a row. If it doesn't fit the window, it says "Scroll for more" until you reach its end.

| Formation | Guards | Bodies | Who opens | Incense |
|-|-|-|-|-|
| The Ring, which is the default | Around the garden | 12 at i3 | The Monkey King twice | 20 |
| The Pincer | Around the garden | 6 at a3 and 6 at i3 | Heaven | 20 |
| The Watchtowers | b1, b6, c4, d3, d6, e2, e8, f3, f6, g4, h1 and h6 | 12 at i3 | The Monkey King twice | 20 |
| My own, once there is one | As arranged | As arranged | As arranged | As arranged |
| From here, once someone has moved | As on the board | As on the board | Whoever is to move: Heaven, or the Monkey King once | What's left |

- **The odds** are the incense, from 1 to 20, and who opens: the Monkey King twice, the Monkey King once, or Heaven. Choosing a formation resets both to its own. If Heaven opens and no guard can march, the Monkey King moves. With 1 incense he only has one move, so the banner doesn't promise two.
- The dialog opens on the start and odds of this tab's duel, during a trial too. Play again repeats them. Just one formation shows as chosen, even if two have the same pieces.
- **My own** is the last arrangement that was begun in this browser, with the odds that it had then. Only Begin on the arranging board changes it, so Play again doesn't, and nor does giving it other odds in the dialog, or beginning From here.
- **From here** is the position that was on the board when the dialog opened, even if the computer moves meanwhile. During a trial, that's the trial's. It begins a new duel, with an empty chronicle, in which what was captured stays captured. Until Begin, choosing or arranging it changes nothing.
- From here isn't offered if the chronicle was empty when the dialog opened. Nor is it if the duel or trial was over, since no duel may begin that's already won or has no incense. Undo the ending, and it's offered again.
- If this tab's duel began From here or from an arrangement, and My own doesn't have the same pieces, the dialog offers that start too, as "This duel's". That happens to an arrangement when another tab has begun a newer one.

### Arranging

Arrange puts the chosen formation on the board, with the dialog's odds. Pick Guard, Erase or a body of 1 to 12, and a click or Enter on a cell puts that in place of what was there. Clear empties the board, and keeps the odds. Begin starts the duel with the dialog's players and level. It's disabled while any of these applies, and the first shows:

1. A guard stands in the garden.
2. There aren't just 12 guards.
3. The strength isn't from 8 to 12. What's short of 12 starts as captured, and counts toward Heaven's 5.
4. A body is surrounded. Of several, the first by letter and then number is named.
5. The Monkey King has already won.

Meanwhile the duel or trial waits, and nothing is saved. The computer makes no move, a hint on its way is dropped, and U, R, H and Escape do nothing. New duel and Learn by trials are disabled. Cancel gives it all back as it was, with any piece that was picked. A reload drops the arranging, and opens the saved duel.

### Hints, Undo and Redo

- **A hint** picks its piece and strength, and points at the cell. If you pick a piece, put one down, choose a strength, move, undo or redo while it's on its way, it never shows, and you can ask for another at once. If no piece is picked, Escape or a click on an empty cell chooses nothing, so the hint still comes.
- **Undo** takes back your last move, with the computer's answers. It stops at the duel's own start.
- **Redo** puts back just what the last Undo took, at once and with no new thinking. If the computer hadn't answered yet, it answers now. Several Undos are redone in reverse order, as far as the duel's ending. It doesn't bring back the note on what the computer saw.
- Any move that a person makes on the board forgets what could be redone, even if it's the same move, and so does starting afresh. Picking a piece or asking for a hint doesn't.
- A trial has its own Redo, and leaves the waiting duel's alone.

### What the browser keeps

- It keeps one duel, with its start, its odds and what can be redone in it. It also keeps My own, and the trials that you've passed. A reload drops a trial in progress.
- A duel that was saved before there were formations opens in The Ring, and one from before there was a Redo opens with nothing to redo.
- A saved duel whose start would be refused gives a new duel in The Ring, with none of its moves. It keeps its players and level, unless the text can't be read at all, as with an incense of 0 or 21. Such a My own isn't offered.
- If this tab's duel isn't over, and has something to undo or redo, the New duel dialog and the arranging board say that beginning will replace it, during a trial too. It takes no extra click.
- If two tabs play duels, the one that a person changed last is kept, with the computer's answers. A move, an Undo and a Redo each count as a change.

## The two searches

Heaven has about 30 moves, and uses alpha-beta, one to four moves deep. It first throws out each march that would let the doubles win next turn, and never stops looking at a position where they threaten to. The Monkey King has many more moves, and uses a Monte Carlo tree search whose leaves are judged, not played out. Both run in a worker, and the page tells what each one saw.

## The rules that it keeps

### Proved

A proof says nothing of a call that panics or never ends, unless that's ruled out below, or of running out of memory.

- **No duel begins from a start that would be refused,** and every later position follows from its start by the rules. So all that's below holds from every start. A start is refused just when one of the five reasons applies, and the first is given, with its true figure or the first such cell. That takes as given which bodies count as surrounded, and the order of the cells' names.
- A duel's first position has the start's pieces and incense, and isn't over. Heaven has the first move just when it opens and a guard can march, and is slow to wake just when the Monkey King opens twice.
- **A duel that's begun From here, with its own odds, has the very position that it came from,** so the same pieces, tally, side to move and allowed moves. The duel or trial on the board gives such a start just when someone has moved in it and it isn't over, and that start is never refused. That the dialog takes it as it opens, and passes it to Begin, is only tested.
- **Strength on the board plus strength captured is always 12.** There are also always twelve guards, and none is in the garden.
- **A move delivers just the strength that it sends.** Then every surrounded body is captured, and no other, and what's counted as captured is their strength. Which bodies count as surrounded is only tested.
- **No double has less than one whole unit.** This is the type of a body's strength, and no move panics by trying to make one.
- **Doubles that could merge into a win are never taken for harmless.** The check for a win in one move finds one just when there is one. At every level, if any allowed march would leave the Monkey King no such win, the computer chooses one that does. On either side, it takes a win in one move whenever there is one.
- A body sees another along a line just when the cells between them are empty, however many they are.
- The list of moves has every move that's allowed, and no other. Each move on offer is allowed, and its number is the strength that would stand there before any capture.
- **The marks on the offers are true.** A move is marked as winning just when it wins. A move with no mark captures nothing, gives the Monkey King no win in one move if it's a march, and if it's his own, lets no march capture a body unless that body had no part in the move and was in danger already. The bodies that are listed as in danger are just those that a march could capture, except before his last move, when none is.
- Whoever's turn it is has a move until the duel ends. Each of the Monkey King's moves burns incense, and Heaven never moves twice in a row.
- **The computer answers with an allowed move** in every duel or trial that isn't over, and a duel accepts any allowed move unless it's waiting for an arrangement. Its search ends, and can only panic by running out of stack or by overflowing its count of positions or visits. How long it takes isn't proved.
- Alpha-beta gives minimax's score at every depth, and of the marches that leave no win in one move, none scores better than the one that's chosen by more than the level's whim, which is how far its commander may misjudge. That takes the judge's scores, and each level's depth and whim, as given.
- **Undo** goes back to just before the last move that a person made, and keeps every earlier turn. If there's no such move, it changes nothing.
- **Undo and then Redo gives back exactly the same duel** or trial, with its whole history and all else that could be redone. Redo puts back one move of a person's, and the computer's that followed it. If there's nothing to redo, it changes nothing, and after any move there's nothing to redo.
- **What's saved brings back the same duel,** with its start, odds, history, side and level and all that can be redone, and reads back from JSON.
- **No saved text puts a position on the board that the rules couldn't reach,** at once or by Redo. If its start is refused, it gives a new duel in The Ring, with nothing to undo or redo. Otherwise its moves are replayed from that start up to the first that isn't allowed, and so are the ones that it says were undone. Those only count if the first list was all allowed, and leaves a person to move.
- Playing a trial never changes the duel that's waiting, or what can be redone in it.
- **While the player arranges, nothing changes the waiting duel or trial,** its players, its start or what can be redone in it. A move, Undo and Redo do nothing then.

The proofs stop at the page. None covers game.stet or the views, so none says that the computer is asked at the right time, that its move is played on the board that it was meant for, that a late hint is dropped, that only Begin replaces a duel, or when the browser is told to save.

### Only tested

- What the rules allow: the board's geometry, how far each move goes, which bodies count as surrounded, the turns and the endings. The claims take these as given, so rules/model.tests writes them a second time, and compares the two on every move that can be written, in over a hundred positions. It does the same for a thousand starts, allowed and refused.
- Each formation's pieces and odds, what the tools do, and the wording of each refusal.
- **That arranging saves nothing until Begin,** and that the computer, a hint and the keys wait for it.
- **That choosing or arranging From here saves nothing,** and that choosing it leaves the duel and its Redo alone. Which formations the dialog offers, and that just one shows as chosen.
- What My own is, that it's kept, and that it isn't offered if it would be refused.
- How well the searches play. The judge's figures are worked out by hand, and each commander has to see a win that the one below him misses. The tree search is given wins and traps to find, and is checked by brute force when it's sure.
- That each trial can be won against any defense, by which first moves, and that following the hints wins it.
- That every allowed move is on offer, and that each mark is drawn.
- **A hint never changes a choice that was made after asking for it.** Each way to pick a piece, put it down or choose a strength is tried.
- When the New duel dialog and the arranging board warn, and that both work by keyboard and fit a phone. That the dialog fits 1280 by 800 with all six formations, and says on a phone when there's more below.
- That no tag covers a face, a strength or a name, that names are large enough on a phone, and that the chronicle's lines are whole. These are measured in Chromium, in a few positions.
- That the computer still moves, and a hint still comes, where no worker can be started. A page test can't take the worker away, so it has thinker.stet give no answer without trying one.
- All else that the page shows and does. That includes a duel of 38 moves that's reloaded after each, undone and redone, a save from an earlier build, two tabs at once, full storage, searches that are overtaken, and that no button appears under a click that was meant for another as a duel ends.

Nothing tests how the music sounds, or how faint a name is. That thinker.stet gives no answer when a real browser has no workers, or refuses their script, has only been tried by hand. So has the time that thinking takes: about half a second for a move at Hard, on one machine. A march at Hard can take longer where many look alike, and took 4 to 5 seconds when Heaven opened The Ring or The Watchtowers.

### Checked as it runs

Saved text is checked as it's read. If it isn't a saved duel, as when it names a double of no strength, the page starts a new one. The start that the dialog or Play again passes on is checked, and one that's refused is a panic, which leaves the duel as it was. Each of the computer's moves is checked against the board that's on the page, and one that isn't allowed there is a panic.

## The code

| In site/src | What it has |
|-|-|
| rules/ | The board, the starts, the moves and the threats, with their claims |
| search/ | The two searches, and the judge that they share |
| rules/proofs/, search/proofs/, play/proofs/ | The lemmas behind their claims |
| play/ | A duel's history, the moves on offer, the trials, an arrangement and the wording |
| game.stet | The state of the duel that's on the page |
| thinker.stet | The call of a worker, behind a port that tests can answer |
| views/ | The drawings and the controls, each with its styles |

The page uses Stet's look, icons, dialogs, tooltips and shortcuts. It leaves out extra/undo, since a duel already keeps its turns for the chronicle and for saving, one Undo has to take back an answer too, and what can be redone has to be saved as moves. It has no tabs, as trials and duels share one board, and no toasts, as news stays in the banner for as long as it's true.
