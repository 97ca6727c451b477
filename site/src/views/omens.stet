// Marks under the pieces that help in reading the board: who sees whom, and who's in danger.
import ../game
import ../game/picking
import ../rules/hex { Cell }
import ../rules/moves { Move }
import ../rules/threats
import ./geometry { hexagon, place, x, y }

pub view Omens() {
  live board = game.now.board

  <g aria-hidden="true">
    if game.current.turns.last()?.move is some(move) {
      <polygon class="trail" transform={place(move.from)} points={hexagon}/>
      <polygon class="trail" transform={place(move.to)} points={hexagon}/>
    }
    for cell in threats.exposed(game.now) {
      <polygon class="peril" transform={place(cell)} points={hexagon}/>
    }
    if picking.picked is some(cell) {
      <polygon class="halo" transform={place(cell)} points={hexagon}/>
    }
    if picking.hinted is some(move) {
      <polygon class="hint" transform={place(move.to)} points={hexagon}/>
    }
    for cell in @board.bodies() {
      for other in @board.in_sight(cell) {
        if cell < other { <Thread from={cell} to={other}/> }
      }
      <Noose cell={cell}/>
    }
  </g>
}

view Thread(from: Cell, to: Cell) {
  live is_decisive = game.looming is some(win) and (joins(win, from, to) or joins(win, to, from))

  <path class="thread" class.decisive={@is_decisive} d="M{x(from)} {y(from)}L{x(to)} {y(to)}"/>
}

fn joins(move: Move, from: Cell, to: Cell) -> Bool {
  move.to == to and (move.kind is :gather or move.from == from)
}

// A bar on each side of a body that's closed. It's captured when there are six.
view Noose(cell: Cell) {
  <g class="noose" transform={place(cell)}>
    for side in hex.directions {
      if game.now.board.is_closed(cell, side) {
        <path d="M33-16V16" transform="rotate({60 * side})"/>
      }
    }
  </g>
}
