// Why `winning_move` misses nothing, though it plays out so few moves.
part of threats

spec fn covers(listed: [Move], board: Board, to: Cell) -> Bool {
  (not could_gather(board, to) or listed.has(Move { kind: :gather, from: to, to }))
    and every from: Cell {
      not could_arrive(board, from, to) or listed.has(arrival(board, from, to))
    }
}

proof fn a_candidate_wins(position: Position, move: Move, candidates: [Move]) {
  require takes_peaches(position, move)
  require every to in hex.garden { covers(candidates, position.board, to) }
  claim any candidate in candidates { takes_peaches(position, candidate) }

  wins_end_in_the_garden(position, move)
  if move.kind is :split(_) { a_leap_would_do(position, move) }

  // The candidate that wins is the move itself, or for a split, the leap to the same cell.
  prove takes_peaches(
    position,
    if move.kind is :gather { move } else { arrival(position.board, move.from, move.to) },
  )
  prove covers(candidates, position.board, move.to)
}

proof fn wins_end_in_the_garden(position: Position, move: Move) {
  require takes_peaches(position, move)

  spec board = position.board
  claim hex.garden.has(move.to)
  claim move.kind is not :push and move.kind is not :march
  claim board.has_body(move.from)
  claim if move.kind is :gather {
    board.strength(move.to) + board.strength_in_sight(move.to) >= goal
  }

  claim if move.kind is not :gather { board.strength(move.to) + board.strength(move.from) >= goal }
}

// Where a part of a body would win, so would the whole.
proof fn a_leap_would_do(position: Position, move: Move) {
  require move.kind is :split(_) and takes_peaches(position, move)
  claim takes_peaches(position, Move { ..move, kind: :leap })

  wins_end_in_the_garden(position, move)
  spec leap = Move { ..move, kind: :leap }
  what_lands(position, move)
  prove not position.board.is_surrounded(move.to) and position.board.strength(move.from) >= goal
  prove position.allows(leap)
  what_lands(position, leap)
}

proof fn what_lands(position: Position, move: Move) {
  require move.kind is :leap | :split(_) and position.allows(move)

  spec sent = if move.kind is :split(part) { part } else { position.board.strength(move.from) }
  spec kept = if position.board.is_surrounded(move.to) { 0 } else { sent }
  claim position.after(move) is some(next) and next.board.strength(move.to) == kept
}
