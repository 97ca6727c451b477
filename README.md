# A Handful of Monkey Hairs

This is a short strategy game from *Journey to the West*, which you play in a web page. Twelve guards ring a peach garden. The Monkey King splits into doubles to slip past them, and has to gather 8 of his 12 strength in the garden before he's surrounded or his time runs out.

It's for anyone who likes a small board game with no dice and nothing hidden, and you don't need to know the story. You can play either side against the computer at three levels, play with a friend at the same screen, or watch the computer play itself. Eight short trials teach the rules.

## How to run it

The game is written in Stet, and needs Node 22.15 or later. Run this in the project's folder, and then open http://127.0.0.1:8080.

    stet run --watch

Stet's pages are experimental, and this one has only been tried in Chromium.

## A first duel

Press **New duel**, choose **Play with a friend** and **The Ring**, and press **Begin**. You now move for both sides. Each cell shows its name, so the Monkey King is at i3, and the garden is the seven cells with peaches.

    a      . . . . .
    b     . . . . . .
    c    . . G G G . .
    d   . . G * * G . .        G is a guard.
    e  . . G * * * G . .       * is the garden.
    f   . . G * * G . .        12 is the Monkey King.
    g    . . G G G . .
    h     . . . . . .
    i      . . 12 . .

| You click | The chronicle says | What happened |
|-|-|-|
| h3 | 12 steps from i3 to h3. | He's too heavy to leap, but he opens with two moves. |
| f5 | 12 at h3 splits off 3 to f5. | A light double flies over the guard at g4, into the garden. |
| g4, and then h4 | A guard marches from g4 to h4. | Heaven blunders, since the two bodies can now see each other. |
| h3, and then the button **Merge into f5 (12)** | 9 at h3 merges into f5, making 12. | He has more than 8 in the garden. |

The banner now says "The Monkey King wins". Press **Undo** twice to look for a better march, or press **Learn by trials** to meet the other moves.

## What is proved, and what is only tested

Stet's prover has shown that these things hold in every duel:

- The strength on the board plus the strength that's captured is always 12, and no double has less than one whole unit.
- A duel accepts only moves that the rules allow, and whoever's turn it is has a move until it ends.
- At every level, the computer takes a win in one move. As Heaven, it never lets the doubles win next turn if any march would stop them.
- Redo gives back exactly what Undo took, and a duel that's saved and read back is the same duel.
- Playing a trial or arranging a new duel never changes the duel that's waiting.

Three things are only tested. The first is that the rules of play, such as how far a body leaps, are the ones that are written below. The second is the page itself: what it shows, what its buttons do, and when it saves. The third is how well the computer plays. [The proofs and the tests in full](#the-proofs-and-the-tests-in-full) gives the exact limits.

## The rules in full

### Moves

The Monkey King has one or more bodies, and moves one on each turn. Heaven answers each move by marching one guard one cell, unless no guard can march. No guard may enter the garden.

- A body can **leap** in a straight line, over anything. Strength 1 goes up to three cells, 2 or 3 up to two, and anything heavier steps one.
- It can **split** off any whole part, as far as that part could leap.
- It can **merge** into a body that's in sight along a clear line. If two or more are in sight, it can stand still and **gather** them all.
- It can **push** a row of guards back one cell, with 4 strength for each. They need an empty cell behind them.
- A guard closes the side of a body that he touches and the two next to it, and the edge closes sides too. A body with all six closed is **surrounded**, and is captured at once, even if it moved there itself.
- **The Monkey King wins** with one body of 8 or more in the garden. **Heaven wins** by capturing 5 strength, or by lasting until the incense is out. Each of the Monkey King's moves burns one incense.

To move, pick a piece and then a marked cell. A number shows how much strength would land there, and the buttons beside the board send less. To merge, use a Merge or Gather button or tag, since clicking a double only picks it. The arrow keys and Enter work on the board, U undoes, R redoes, H gives a hint, and Escape puts a piece down.

### Formations and odds

The New duel dialog offers these formations, for any players and level.

| Formation | Guards | Bodies | Who opens | Incense |
|-|-|-|-|-|
| The Ring, which is the default | Around the garden | 12 at i3 | The Monkey King twice | 20 |
| The Pincer | Around the garden | 6 at a3 and 6 at i3 | Heaven | 20 |
| The Watchtowers | b1, b6, c4, d3, d6, e2, e8, f3, f6, g4, h1 and h6 | 12 at i3 | The Monkey King twice | 20 |
| My own | As arranged | As arranged | As arranged | As arranged |
| From here | As on the board | As on the board | Whoever is to move: Heaven, or the Monkey King once | What's left |

- **The odds** are the incense, from 1 to 20, and who opens: the Monkey King twice, the Monkey King once, or Heaven. Choosing a formation resets both to its own. With 1 incense he only has one move, so the banner doesn't promise two.
- **My own** is the last arrangement that was begun in this browser, with the odds that it had then. Only Begin on the arranging board sets it.
- **From here** is the position that was on the board when the dialog opened, in a duel or a trial, even if the computer moves meanwhile. It's offered if someone had moved by then, and nobody had won. It begins a new duel with an empty chronicle, in which what was captured stays captured.
- **This duel's** is offered too if this tab's duel began From here or from an arrangement, and My own doesn't have the same pieces.
- The dialog opens on the start and odds of this tab's duel, and Play again repeats them. Just one formation shows as chosen, even if two have the same pieces.
- Nothing changes until you press Begin. If that would replace a duel that isn't over, and that has something to undo or redo, the dialog and the arranging board say so, even during a trial.

### Arranging

Arrange puts the chosen formation on the board, with the dialog's odds. Pick Guard, Erase or a body of 1 to 12, and a click or Enter on a cell puts that in place of what was there. Clear empties the board, and keeps the odds. Begin starts the duel with the dialog's players and level. It's disabled while any of these reasons applies, and the page gives the first:

1. A guard stands in the garden.
2. There aren't just 12 guards.
3. The strength isn't from 8 to 12. What's short of 12 starts as captured, and counts toward Heaven's 5.
4. A body is surrounded. Of several, the first by letter and then number is named.
5. The Monkey King has already won.

Meanwhile the duel or trial waits. The computer makes no move, U, R, H and Escape do nothing, and New duel and Learn by trials are disabled. Cancel gives it all back, with any piece that was picked.

### Hints, Undo, Redo and Pause

- **A hint** picks its piece and strength, and points at the cell. One that's on its way is dropped if you pick a piece, put one down, choose a strength, change the board or begin arranging, and you can ask for another at once. Escape or a click on an empty cell only drops it if a piece was picked.
- **Undo** takes back your last move, with the computer's answers. It stops at the duel's own start.
- **Redo** puts back just what the last Undo took, with no new thinking. If the computer hadn't answered yet, it answers now. Several Undos are redone in reverse order, as far as the duel's ending. It doesn't bring back the note on what the computer saw.
- What could be redone is forgotten when a person makes a move, even the same one, or begins a new duel. A trial has its own Undo and Redo, apart from the waiting duel's.
- **Pause** holds a watched duel until Resume, through any trials and arranging. A trial is never paused, and a new duel or a reload plays on.

### What the browser keeps

- It keeps one duel, with its players, its start, all its moves and what can be redone. It also keeps My own, and the trials that you've passed. A reload drops a trial or an arranging that's in progress.
- If several tabs play duels, the one that a person changed last is kept, with the computer's answers. A move, an Undo and a Redo each count as a change. The computer's move never replaces a duel that another tab has saved since.
- A damaged duel is replayed as far as its moves are allowed. If its start would be refused, it gives a new duel in The Ring with the same players and level. Text that can't be read at all, as with an incense of 0 or 21, gives the page's first duel. Whatever is played next is saved as usual.
- A damaged My own isn't offered, and a list of passed trials that can't be read counts as empty.
- A save from before there were formations opens in The Ring, and one from before there was a Redo has nothing to redo.

### The page

- A cell's name is on a dark plate if the cell is occupied. A body's strength is beside that in red, and the body ducks under a Merge or Gather tag. Sound starts off.
- The chronicle fills the rest of the window with whole lines, three at least, and on a narrow screen it's shown in full.
- The New duel dialog has three formations to a row. If it doesn't fit the window, it says "Scroll for more" until you reach its end.
- In a high contrast theme, light or dark, whatever is chosen is filled with the theme's highlight color. A disabled button has the theme's color for that, and isn't faded.

**Nothing moves under a finger,** so a tap that's meant for one button never begins a new duel or makes a move because the page shifted.

- While a duel or trial is played, undone or redone, the board, Undo, Redo, Hint and Pause stay where they are on the screen. The banner has one height, and words that don't fit would scroll inside it. A page that's scrolled down keeps any room that Undo or an ending leaves at its end, until it's scrolled back.
- Play again, and the buttons that follow a trial, have the end of Undo's row to themselves, and take one tap as soon as they appear. Merge and Gather have their own place, below the strengths.
- Cancel and Begin on the arranging board go back to the top of the page. For a second and a half, a tap where that button was does nothing.
- A dialog that closes isn't a shift, so a later tap goes to whatever it was covering.

### The computer

Heaven has about 30 moves, and uses alpha-beta search, one to four moves deep. It first throws out each march that would let the doubles win next turn, and never stops looking at a position where they threaten to. The Monkey King has many more moves, and uses a Monte Carlo tree search whose leaves are judged, not played out. Both run in a worker, and the page tells what each one saw.

The wait has two known limits:

- **A march at Hard can be slow.** A move at Hard takes about half a second on one machine, but a march takes longer where many look alike. It took 4 to 5 seconds when Heaven opened The Ring or The Watchtowers, and 9 on a busy machine in the slowest arrangement that has been found.
- **If the request for the worker's script stalls, the computer goes on "thinking"** for as long as it does, with no word of why. If the request fails outright, the page thinks without a worker.

## The proofs and the tests in full

### The limits of the proofs

- **They don't cover the page,** which is all the code outside rules/, search/ and play/. So it's only tested that the page shows what the rules worked out, and that each button does its job at the right time. That includes asking the computer and playing its answer, dropping a late hint, saving, and replacing a duel only when you ask.
- **They take the rules of play as given:** the board's shape and its cells' names, how far each move goes, which bodies count as surrounded, when Heaven gets a turn, and what ends a duel. Those are only tested.
- They say nothing of running out of memory, or of code that panics or never ends, unless that's ruled out below.

### Proved

**Strength and moves**

- Strength on the board plus strength captured is always 12. A duel or trial always has twelve guards, and none is in the garden.
- No double has less than one whole unit, and no move panics by trying to make one.
- A move delivers just the strength that it sends. Then every surrounded body is captured, and no other, and their strength is added to the count of what's captured.
- A body sees another along a line just when the cells between them are empty, however many they are.
- A duel accepts every move that's allowed, and no other, except while you arrange.
- Whoever's turn it is has a move until the duel ends. Each of the Monkey King's moves burns one incense, and Heaven never moves twice in a row.

**Starts**

- A start is refused just when one of the five reasons under Arranging applies. The first of them is given, with the right count or cell.
- No duel begins from a start that would be refused, and every later position follows from its start by the rules. So no saved text gives any other position, at once or by Redo.
- A duel begins with its start's pieces and incense, and isn't already over. Heaven moves first just when the odds say so and a guard can march. That "The Monkey King twice" really gives him a second move is only tested.
- A duel that's begun From here, with its own odds, has the very position that it came from: the same pieces, tally, side to move and allowed moves. There's such a start just when someone has moved in the duel or trial on the board, and it isn't over. That start is never refused.

**The moves on offer, and their marks**

- Each move on offer is allowed. Its number is the strength that would stand there, before any capture.
- Each mark on a move is true, and every move on offer that wins is marked as winning.
- A march with no mark captures nothing, and leaves the Monkey King no win in one move.
- A move of the Monkey King's with no mark loses no body at once. Nor can Heaven answer it with a capture, except of a body that had no part in the move and was in danger already. It can still lose the duel, as by burning the last incense.
- A body is listed as in danger just when a march could capture it if it were Heaven's turn now. None is listed before the Monkey King's last move.

**The computer**

- Doubles that could merge into a win are never taken for harmless. The check for a win in one move finds one just when there is one. At every level, Heaven chooses a march that leaves no such win, if it has any.
- On either side and at every level, the computer takes a win in one move whenever there is one.
- It chooses from a list that has every allowed move and no other, and its search always ends with one of them, if the duel or trial isn't over. It can only panic by running out of stack, or by counting more positions or visits than a number can hold. How long it takes isn't proved.
- Heaven's search skips lines to save time, but gets the same scores as if it had tried every line to that depth. Each level may misjudge by a set margin, and no march that leaves no win in one move beats the chosen one by more than that. Whether the scores, depths and margins make for good play is only tested.

**Undo, Redo, saving and waiting**

- Undo goes back to just before the last move that a person made, and keeps every earlier turn. If there's no such move, it changes nothing.
- Redo gives back exactly what Undo took, so the same duel or trial, with its whole history and all else that could be redone. Each Redo puts back one move of a person's, and the computer's answers to it. After any move there's nothing to redo, and then Redo changes nothing.
- A duel that's saved and read back is the same duel, with its start, odds, history, players and level, and all that can be redone. That doesn't promise that the browser still has it, as another tab can replace it.
- Saved moves are replayed up to the first that isn't allowed, and so are those that were saved for Redo. Redo only gets its moves if all the played ones were allowed, and a person is then to move. A saved start that's refused gives a new duel in The Ring, with nothing to undo or redo.
- Neither playing a trial nor arranging changes the duel that's waiting: its players, its start, its moves, what can be redone in it or whether it's paused. Until you begin, arranging doesn't change a waiting trial either, and a move, Undo and Redo do nothing. That the computer obeys Pause is only tested.

### Only tested

- **The rules of play** that the proofs take as given are written a second time in rules/model.tests. It compares the two on every move that can be written, in over a hundred positions, and on a thousand starts, allowed and refused.
- **How well the searches play** is tested on puzzles. The judge's figures are worked out by hand, and each commander has to see a win that the one below him misses. The tree search is given wins and traps to find, and is checked by brute force when it's sure.
- **Each trial** is solved by brute force, which shows the first moves that win against any defense. Following the hints has to win it too.
- **The offers** are tested to include every allowed move, to send the strength that you chose, and to have their marks drawn. A late hint is tried against each way to pick a piece, put it down or choose a strength.
- **The dialog and the arranging board** are tested for each formation's pieces and odds, the tools, the refusals, My own, From here and the warning. They have to save nothing until Begin, work by keyboard and fit a phone.
- **Saving** is tested with a duel of 38 moves that's reloaded after each, saves from earlier builds, damaged saves, several tabs at once and full storage.
- **The layout** is measured in Chromium, in a few positions. No tag may cover a face, a strength or a name, names have to be large enough on a phone, and the chronicle's lines have to be whole.
- **That nothing moves under a finger** is tested by taps.tests. It plays seven duels and trials to their endings and back, on emulated touch screens in eight sizes from 320 to 1280 wide, and measures the board and the buttons at each step. In four sizes, it taps again where each button was that leaves a trial, an ending or the arranging. No real phone has been tried.
- **High contrast** is tested by test/high_contrast.mjs, on the pixels of eleven screens in Chromium's emulation of both themes. Every label outside the drawings needs a contrast of 4.5, and whatever is chosen has to differ by 3 from what isn't. A real system's themes haven't been tried.
- **Thinking without a worker** is tested by having thinker.stet give no answer, since a page test can't take the worker away. A real browser that has no workers, or refuses their script, has only been tried by hand. So has the time that thinking takes.

All else that the page shows and does is only tested too, including the first duel above. Nothing tests how the music sounds, or how faint a name is.

### Checked as it runs

Saved text is checked as it's read. The start that the dialog or Play again passes on is checked, and one that's refused is a panic, which leaves the duel as it was. Each of the computer's moves is checked against the board that's on the page, and one that isn't allowed there is a panic.

## The code

    stet test --scripts   # runs the tests, some of them in Chromium
    stet prove            # proves the claims
    stet release          # writes the site to site/dist

| In site/src | What it has |
|-|-|
| rules/ | The board, the starts, the moves and the threats, with their claims |
| search/ | The two searches, and the judge that they share |
| play/ | A duel's history, the session and its saved form, the moves on offer, the trials, an arrangement and the wording |
| rules/proofs/, search/proofs/, play/proofs/ | The lemmas, and the claims that saving and Redo lose nothing |
| app.stet | The page's frame, its dialogs and its keys |
| game.stet | The session that's on the page, and all that changes it |
| game/ | The saves, the move that's being put together, the hint and the computer's turn |
| thinker.stet | The call of a search in a worker, behind a port that tests can answer |
| taps.stet, taps.css | What keeps the page still under a finger |
| music.stet | The sound |
| views/ | The drawings and the controls, each with its own styles |

The colors and the styles that several views share are in site/style.css.

A file's tests are beside it, in the .tests file of the same name, and game/ also has damage.tests and tabs.tests for the saves. Page tests share the helpers in acting.tests and reading.tests. The other tests write their positions with rules/samples.tests, and find forced wins with rules/forcing.tests. Slow models such as that one, rules/model.tests and `plain_minimax` must stay apart from the code that they check.

The page uses Stet's look, icons, dialogs, tooltips and shortcuts. It leaves out extra/undo, since a duel already keeps its turns for the chronicle and for saving, one Undo has to take back an answer too, and what can be redone has to be saved as moves. It has no tabs, as trials and duels share one board, and no toasts, as news stays in the banner for as long as it's true.
