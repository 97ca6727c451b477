// Where things go in the board's picture, whose origin is the center of the garden.
import ../rules/hex { Cell }

// The outline of one cell, around its own center.
pub const hexagon = "0,-38 33,-19 33,19 0,38 -33,19 -33,-19"

// The outline of the whole board.
pub const terrace = "-166,-286 166,-286 332,0 166,286 -166,286 -332,0"

// A body's name and its strength stand side by side, each this far from the middle of the cell.
pub const beside = 13

pub fn x(cell: Cell) -> Int { 72 * hex.point(cell).q + 36 * hex.point(cell).r }
pub fn y(cell: Cell) -> Int { 62 * hex.point(cell).r }

pub fn place(cell: Cell) -> Text { "translate({x(cell)} {y(cell)})" }
