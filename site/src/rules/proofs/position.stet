// Why the side whose turn it is always has a move.
part of position

spec fn can_step(board: Board, from: hex.Cell, direction: hex.Direction) -> Bool {
  board.has_guard(from)
    and hex.neighbor(from, direction) is some(to)
    and moves.admits_guard(board, to)
}

proof fn marches_go_to_neighbors(board: Board) {
  claim every from: hex.Cell {
    every direction: hex.Direction {
      if hex.neighbor(from, direction) is some(to)
          and board.has_guard(from)
          and moves.admits_guard(board, to) {
        moves.is_allowed(board, Move { kind: :march, from, to })
      }
    }
  } by {
    hex.ray_runs_straight(from, direction)
  }

  claim every move: Move {
    if move.kind is :march and moves.is_allowed(board, move) {
      hex.direction_to(move.from, move.to) is some(direction)
        and can_step(board, move.from, direction)
    }
  } by {
    hex.ray_reaches(move.from, move.to)
  }
}

// A body that isn't surrounded has an open side, where it can step or else merge.
proof fn some_body_can_move(board: Board) {
  require board.captured < total_strength and not hex.cells.any(cell => board.is_caught(cell))
  claim any move: Move { move.kind is not :march and moves.is_allowed(board, move) }

  prove any cell: hex.Cell { board.has_body(cell) }

  if board.bodies().first() is some(from) {
    prove hex.cells[from] == from
    if hex.directions.first_where(side => not board.is_closed(from, side)) is some(open)
        and hex.neighbor(from, open) is some(to) {
      hex.ray_runs_straight(from, open)
      prove moves.is_allowed(board, Move {
        kind: if board.has_body(to) { :merge } else { :leap },
        from,
        to,
      })
    }
  }
}
