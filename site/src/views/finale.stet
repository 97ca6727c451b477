// The board's last picture: a shower of peaches, or Heaven's net thrown over everything.
import ../rules/hex { Cell }
import ../rules/position { Position, goal }
import ./figures { Body, Peach }
import ./geometry { place, terrace, x, y }

pub view Finale(position: Position) {
  ending = position.ending() else return

  <g class="finale" aria-hidden="true">
    if ending.winner() == :heaven { <Net/> } else { <polygon class="veil" points={terrace}/> }
    for cell in hex.garden {
      strength = position.board.strength(cell)
      if strength >= goal { <Feast cell={cell} strength={strength}/> }
    }
  </g>
}

view Feast(cell: Cell, strength: Int) {
  <g class="feast" transform={place(cell)}>
    <radialGradient id="glory" gradientUnits="userSpaceOnUse" cx="0" cy="0" r="230">
      <stop offset="0.2" stop-color="#ffe9a6"/>
      <stop offset="1" stop-color="#f6c453" stop-opacity="0"/>
    </radialGradient>
    <circle r="230" fill="url(#glory)" opacity="0.5"/>
    <g class="wheel">
      for i in 0..12 {
        <g transform="rotate({30 * i})">
          <path d="M0 0-28-228H28Z" fill="url(#glory)"/>
          <g transform="rotate(15) translate(0 -140) scale(1.2)"><Peach/></g>
        </g>
      }
    </g>
    <g transform="scale(1.9)"><Body strength={strength}/></g>
  </g>
}

// A cord runs along each line of the board, from edge to edge.
view Net() {
  <g class="net">
    for from in hex.cells {
      for direction in 0..3 {
        if hex.neighbor(from, direction + 3) is none
            and hex.ray(from, direction).last() is some(to) {
          <path d="M{x(from)} {y(from)}L{x(to)} {y(to)}"/>
        }
      }
    }
  </g>
}
