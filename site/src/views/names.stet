// Each cell's name, drawn over the pieces so that none of them hides it.
import ../rules/board { Piece }
import ../rules/hex { Cell }
import ./geometry { beside, place }

pub view Names(pieces: [Piece]) {
  <g aria-hidden="true">
    for cell in hex.cells {
      <g class="name" transform={place(cell)}><Name cell={cell} piece={pieces[cell]}/></g>
    }
  </g>
}

// A body's strength is on the same line, so its name makes way.
view Name(cell: Cell, piece: Piece) {
  <g transform="translate({if piece is :body(_) { -beside } else { 0 }} 18)">
    if piece is not :empty { <rect x="-13" y="-9" width="26" height="18" rx="9"/> }
    <text dy="0.33em">{hex.name(cell)}</text>
  </g>
}
