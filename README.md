# A Handful of Monkey Hairs

A duel from *Journey to the West*, as a web page. Twelve guards ring the peach garden. The Monkey King splits into doubles to get past them, and has to pull himself together again before he's surrounded. Play either side against the computer at three levels, play with a friend, or watch. Eight short trials teach the rules.

    stet run --watch    # serves it at http://127.0.0.1:8080
    stet test           # needs Node 22.15 or later, and Chromium
    stet prove
    stet release        # writes the site to site/dist

It's written in Stet, whose pages are experimental. It has only been tried in Chromium.

## How to play

Pick a piece, and then a marked cell. A number shows how much strength would land there, and the buttons beside the board send less. To merge, use a Merge or Gather button or tag, since clicking a double only picks it. The arrow keys and Enter work on the board, U undoes, and H gives a hint.

The Monkey King starts as one body of 12, and opens with two moves. After that, one guard marches one cell for each of his moves, unless none can. No guard may enter the garden.

- **Leap** in a straight line, over anything. Strength 1 goes up to three cells, 2 or 3 up to two, and anything heavier steps one.
- **Split** off any whole part, as far as that part could leap.
- **Merge** into a body that's in sight along a clear line, or stand still and **gather** all that are.
- **Push** a row of guards back one cell, with 4 strength for each. They need an empty cell behind them.
- **Surround.** A guard closes the side of a body that he touches and the two next to it, and the edge closes sides too. A body with all six closed is captured at once, even if it moved there itself.
- **The Monkey King wins** with one body of 8 or more in the garden. **Heaven wins** by capturing 5 strength, or by lasting 20 of his moves.

The browser keeps the duel and the trials that you've passed, but not a trial in progress. If two tabs play duels, the one that changed last is kept. Sound starts off.

## The two searches

Heaven has about 30 moves, and uses alpha-beta, one to four moves deep. It first throws out each march that would let the doubles win next turn, and never stops looking at a position where they threaten to. The Monkey King has many more moves, and uses a Monte Carlo tree search whose leaves are judged, not played out. Both run in a worker, and the page tells what each one saw.

## The rules that it keeps

These are proved. A proof says nothing of a call that panics or never ends.

- **Strength on the board plus strength captured is always 12.** There are also always twelve guards, and none is in the garden.
- **No double has less than one whole unit.** This is the type of a body's strength, so no board can hold anything else. That every allowed move stays within it, and doesn't panic, is only tested.
- **Doubles that could merge into a win are never taken for harmless.** The check for a win in one move finds one just when there is one, among all the moves that the rules allow. At every level, if any march that's listed would leave the Monkey King no such win, Heaven's search chooses one that does.
- No surrounded body is left after a move, and capturing removes no other piece.

These are only tested.

- What the rules allow: the board's geometry, each kind of move, which bodies count as surrounded, the turns and the endings.
- That the list of moves is complete, which is compared with trying every move that can be written.
- How well the searches play. Alpha-beta is compared with plain minimax, and the tree search is given wins and traps to find.
- That each trial can be won against any defense, and by which first moves.
- All that the page shows and does, including Undo, hints and saving. Nothing tests how the music sounds.

## The code

| In site/src | What it has |
|-|-|
| rules/ | The board, the moves and the threats, with their claims |
| search/ | The two searches, and the judge that they share |
| play/ | A duel's history, the moves on offer, the trials and the wording |
| game.stet | The state of the duel that's on the page |
| views/ | The drawings and the controls, each with its styles |

The page uses Stet's look, icons, dialogs, tooltips and shortcuts. It leaves out extra/undo, since a duel already keeps its turns for the chronicle and for saving, and one Undo has to take back an answer too. It has no tabs, as trials and duels share one board, and no toasts, as news stays in the banner for as long as it's true.
