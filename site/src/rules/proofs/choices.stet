// Why walking along the six rays from each piece finds all of its moves.
part of choices

spec fn is_march(board: Board, move: Move) -> Bool {
  move.kind is :march and moves.is_allowed(board, move)
}

spec fn is_open_to(board: Board, body: Cell, move: Move) -> Bool {
  move.from == body and move.kind is not :march and moves.is_allowed(board, move)
}

// A gathering has no direction, and is listed before all that do.
spec fn heading(move: Move) -> Int {
  if hex.direction_to(move.from, move.to) is some(direction) { direction } else { -1 }
}

// The body's moves are listed for each earlier direction, and for the first `steps` cells of this.
spec fn lists_up_to(listed: [Move], board: Board, body: Cell, direction: Int, steps: Int) -> Bool {
  every move: Move {
    if is_open_to(board, body, move)
        and (heading(move) < direction
          or (heading(move) == direction and hex.distance(body, move.to) <= steps)) {
      listed.has(move)
    }
  }
}

spec fn follows_a_ray(move: Move) -> Bool {
  if move.kind is :gather { return move.from == move.to and heading(move) == -1 }
  hex.direction_to(move.from, move.to) is some(direction)
    and hex.ray(move.from, direction).get(hex.distance(move.from, move.to) - 1) == move.to
}

proof fn moves_follow_rays(board: Board) {
  claim every move: Move {
    if moves.is_allowed(board, move) { follows_a_ray(move) }
  } by {
    hex.ray_reaches(move.from, move.to)
  }
}
