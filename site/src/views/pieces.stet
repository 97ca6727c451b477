// The guards and the Monkey King's bodies.
import ../rules/board { Board }
import ../rules/hex
import ./figures { Body, Guard }
import ./geometry

pub view Pieces(board: Board) {
  <g aria-hidden="true">
    for cell in board.guards() {
      <g class="guard" data-cell={hex.name(cell)} transform={geometry.place(cell)}><Guard/></g>
    }
    for cell in board.bodies() {
      <g class="body" data-cell={hex.name(cell)} transform={geometry.place(cell)}>
        <Body strength={board.strength(cell)}/>
      </g>
    }
  </g>
}
