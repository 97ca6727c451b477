// Each cell's name, drawn over the pieces so that none of them hides it.
import ../rules/board { Board }
import ../rules/hex { Cell }
import ./geometry { beside, place }

pub view Names(board: Board) {
  <g aria-hidden="true">
    for cell in hex.cells {
      <g class="name" transform={place(cell)}><Name cell={cell} board={board}/></g>
    }
  </g>
}

// A body's strength is on the same line, so its name makes way.
view Name(cell: Cell, board: Board) {
  <g transform="translate({if board.has_body(cell) { -beside } else { 0 }} 18)">
    if not board.is_empty(cell) { <rect x="-13" y="-9" width="26" height="18" rx="9"/> }
    <text dy="0.33em">{hex.name(cell)}</text>
  </g>
}
