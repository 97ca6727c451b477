// The rules, each with a picture of one row of the board.
import widgets/dialog
import ./figures { Body, Guard, Peach }
import ./geometry { hexagon }

type Spot = bare | peach | guard | landing | thread | body(Int) | caught(Int) | feasting(Int)

pub view Rulebook(on.close, children: view()) {
  <dialog.Dialog class="rulebook" aria-label="How to play" on.close={on.close()}>
    <h2 tabindex="-1" autofocus>"How to play"</h2>
    <p>
      "The Monkey King has 12 strength to divide as he likes, less any that starts as captured. A duel's odds say who opens: he may have two moves or one, or Heaven may go first. After that, one guard marches one cell for each move that he makes."
    </p>
    <div class="rules">
      <Rule title="Leap" row={[:body(1), :guard, :landing, :landing, :bare]}>
        "A body leaps in a straight line, over anything. Strength 1 goes up to three cells, and 2 or 3 up to two. Anything heavier steps one."
      </Rule>
      <Rule title="Split" row={[:body(9), :guard, :feasting(3), :peach, :peach]}>
        "Any body can throw off any whole part of itself as a double, as far as that double could leap. At least 1 stays behind."
      </Rule>
      <Rule title="Merge" row={[:body(2), :thread, :thread, :thread, :body(5)]}>
        "A body can fly into any other that it sees along a clear line. If it sees two or more, it can stand still and gather them all at once."
      </Rule>
      <Rule title="Push" row={[:body(8), :guard, :guard, :landing, :bare]}>
        "A body can shove a row of guards one cell, if it has 4 strength for each. They need an empty cell behind them, outside the garden."
      </Rule>
      <Rule title="Surround" row={[:bare, :guard, :caught(3), :guard, :bare]}>
        "A guard closes the side of a body that he touches, and the two next to it. The edge closes sides too. With all six closed, the body turns back into hairs."
      </Rule>
      <Rule title="Win" row={[:guard, :peach, :feasting(8), :peach, :guard]}>
        "The Monkey King wins with one body of 8 or more in the garden, where no guard may go. Heaven wins by capturing 5 strength, or by outlasting the incense, which gives him from 1 to 20 moves."
      </Rule>
    </div>
    <p class="muted">
      "On the board, a solid circle moves the whole body and a dashed one splits it. Golden threads join doubles that see each other, and red bars show a body's closed sides. A red mark warns of trouble, and a green one wins or captures. The arrow keys move around the board, and Enter picks a cell."
    </p>
    <details><summary>"More keys"</summary>children()</details>
    <footer><button class="primary" on.click={on.close()}>"Got it"</button></footer>
  </dialog.Dialog>
}

view Rule(title: Str, row: [Spot], children: view()) {
  <section>
    <svg viewBox="-38 -54 364 96" aria-hidden="true">
      for i, spot in row key i {
        <g transform="translate({72 * i} 0)"><Tile spot={spot}/></g>
      }
    </svg>
    <p><strong>"{title}. "</strong>children()</p>
  </section>
}

view Tile(spot: Spot) {
  <polygon
    points={hexagon}
    class.garden={spot is :peach | :feasting(_)}
    class.closed={spot is :caught(_)}
  />
  match spot {
    :bare => {}
    :peach => <Peach/>
    :guard => <Guard/>
    :landing => <circle r="10"/>
    :thread => <path d="M-30 0H36"/>
    :body(strength) | :caught(strength) | :feasting(strength) => <Body strength={strength}/>
  }
}
