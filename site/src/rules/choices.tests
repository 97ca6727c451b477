import random
import ./board { Piece }
import ./moves { Kind }
import ./position { Side, opening }

// Guards anywhere outside the garden, and doubles that tend to be in it.
pub fn scattered(seed: Int, turn: Side) -> Position {
  var rng = random.new(seed), pieces = List.filled(hex.cell_count, Piece.empty), left = 12
  outside = hex.cells.filter(cell => not hex.is_garden(cell))
  for cell in rng.sample(outside, 12) { pieces[cell] = :guard }
  while left > 0 {
    cell = if rng.chance(0.3) { hex.garden[rng.below(7)] } else { hex.cells[rng.below(61)] }
    if pieces[cell] != :empty { continue }
    strength = 1 + rng.below(min(left, if hex.is_garden(cell) { 4 } else { 9 }))
    pieces[cell] = :body(strength)
    left -= strength
  }

  var board = Board.of(pieces) else panic("there are twelve of each")
  board.capture_surrounded()
  Position { board, turn, incense: 10 }
}

// Every move that can be written down, whether it's allowed or not.
pub fn imaginable() -> List<Move> {
  var kinds: List<Kind> = [:leap, :merge, :gather, :push, :march], found = List<Move>()
  for part in 1..=12 { kinds.push(:split(part)) }
  for kind in kinds {
    for from in hex.cells {
      for to in hex.cells { found.push(Move { kind, from, to }) }
    }
  }

  found
}

// Four neighbors take any of twelve amounts, and i1 and i5 take one, two or three.
expect all(opening).size == 4 * 12 + 2 * 3

// The ring's six corners have three ways out, and the six guards between them have two.
expect marches(opening.board).size == 6 * 3 + 6 * 2

test "exactly the moves that are allowed are listed, once each" {
  everything = imaginable()
  for seed in 0..40 {
    position = scattered(seed, if seed % 4 == 0 { :heaven } else { :monkey })
    allowed = everything.filter(move => position.allows(move))
    listed = all(position)
    expect listed.size == allowed.size and allowed.all(move => listed.has(move))
  }
}

test "a random duel has a move until it ends, and leaves no surrounded body" (seed: u32) {
  var rng = random.new(seed), position = copy opening, made = 0
  while position.ending() is none {
    move = rng.choice(all(position)) else panic("there's no move")
    position = position.after(move) else panic("a listed move was refused")
    made += 1
    expect not position.board.bodies().any(cell => position.board.is_surrounded(cell))
  }

  expect made <= 38
}
