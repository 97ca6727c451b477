// A guess at how well the Monkey King stands, for where a search has to stop looking.
import ../rules/board { Board }
import ../rules/hex { Cell }
import ../rules/position { goal }

// No score is further than this from zero.
pub const limit = 5000

pub fn score(board: Board) -> Int {
  claim -limit <= result <= limit
  claim never panics

  bodies = board.bodies()
  var best_foothold = 0
  for cell in hex.garden {
    invariant 0 <= best_foothold <= 200

    best_foothold = max(best_foothold, foothold(board, cell))
  }

  standings = bodies.sum(cell => standing(board, cell))
  strays = board.guards().sum(cell => straying(cell, bodies))
  prove -250 * bodies.size <= standings <= 150 * bodies.size
  prove -2 * hex.cell_count <= strays <= 30 * hex.cell_count
  prove board.captured <= 12
  best_foothold + standings + strays - 70 * board.captured
}

// A garden cell is worth the strength that could gather there, and far more once a double holds it.
fn foothold(board: Board, cell: Cell) -> Int {
  claim 0 <= result <= 200

  gathered = min(goal, board.strength(cell) + board.strength_in_sight(cell))
  if board.has_body(cell) { 50 + 14 * gathered } else { 5 * gathered }
}

// Strength is better in the garden or near it, and worse with guards closing in.
fn standing(board: Board, cell: Cell) -> Int {
  claim -250 <= result <= 150
  claim never panics

  strength = board.strength(cell)
  nearness = if hex.ring(cell) <= 1 { 12 } else { 5 - 5 * hex.ring(cell) }
  closed = board.closed_sides(cell)
  danger = if closed >= 3 { closed * (2 + min(strength, 5)) } else { 0 }
  strength * nearness - danger
}

// A guard is little use far from both the garden and the monkeys.
fn straying(guard: Cell, bodies: [Cell]) -> Int {
  claim -2 <= result <= 30

  var nearest = 2 * hex.radius
  for body in bodies { nearest = min(nearest, hex.distance(guard, body)) }

  2 * (nearest + hex.ring(guard) - 1)
}
