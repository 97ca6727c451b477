// What either side could do with its very next move.
import ./board { Board }
import ./choices
import ./hex { Cell }
import ./moves { Move }
import ./position { Position, goal }

part proofs/threats

pub fn takes_peaches(position: Position, move: Move) -> Bool {
  position.after(move) is some(next) and next.ending() == :peaches_taken
}

// A move with which the Monkey King wins at once. The searches ask this of every position that they
// reach, so it adds up strengths first, and only plays out the few moves that could be enough.
pub fn winning_move(position: Position) -> Move? {
  claim if result is some(found) { takes_peaches(position, found) }
  claim if result is none {
    every move: Move { not takes_peaches(position, move) }
  }

  candidates = strong_enough(position.board)
  found = candidates.first_where(move => takes_peaches(position, move))
  if found is none {
    prove every move: Move { not takes_peaches(position, move) } by {
      if takes_peaches(position, move) { a_candidate_wins(position, move, candidates) }
    }
  }

  found
}

// The moves that would bring enough strength together in the garden, if they turn out to be
// allowed.
fn strong_enough(board: Board) -> List<Move> {
  claim every to in hex.garden { covers(result, board, to) }

  bodies = board.bodies()
  var found = List<Move>()
  for i, to in hex.garden {
    invariant every done in hex.garden[..i] { covers(found, board, done) }

    if could_gather(board, to) { found.push(Move { kind: :gather, from: to, to }) }
    arrivers = bodies.filter(from => could_arrive(board, from, to))
    found.append(arrivers.map(from => arrival(board, from, to)))
  }

  found
}

fn could_gather(board: Board, at: Cell) -> Bool {
  board.has_body(at) and board.strength(at) + board.strength_in_sight(at) >= goal
}

fn could_arrive(board: Board, from: Cell, to: Cell) -> Bool {
  board.has_body(from) and board.strength(from) + board.strength(to) >= goal
}

fn arrival(board: Board, from: Cell, to: Cell) -> Move {
  Move { kind: if board.has_body(to) { :merge } else { :leap }, from, to }
}

// How the Monkey King would win if Heaven did nothing about it.
pub fn looming_win(position: Position) -> Move? {
  spec unanswered = Position { ..position, turn: :monkey }
  claim (result is not none) == any move: Move { takes_peaches(unanswered, move) }
  claim never panics

  winning_move(Position { ..position, turn: :monkey })
}

// Whether some march would capture a body in this cell, if it were Heaven's turn.
pub spec fn could_capture(position: Position, cell: Cell) -> Bool {
  position.board.has_body(cell) and any march: Move {
    Position { ..position, turn: :heaven }.after(march) is some(next)
      and not next.board.has_body(cell)
  }
}

// The bodies that one march could surround.
pub fn exposed(position: Position) -> List<Cell> {
  spec is_last_move = position.turn == :monkey and position.incense == 1
  claim every cell: Cell {
    result.has(cell) == (could_capture(position, cell) and not is_last_move)
  }

  // Heaven gets no answer to the last move of the incense.
  if position.turn == :monkey and position.incense == 1 { return [] }

  heavens_turn = Position { ..position, turn: :heaven }
  outcomes = choices.all(heavens_turn).map(march => heavens_turn.following(march))
  position.board.bodies().filter(cell => outcomes.any(next => not next.board.has_body(cell)))
}
