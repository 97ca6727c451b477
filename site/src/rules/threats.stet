// What either side could do with its very next move.
import ./board { Board }
import ./choices
import ./hex { Cell }
import ./moves { Kind, Move }
import ./position { Position, goal }

pub fn takes_peaches(position: Position, move: Move) -> Bool {
  position.after(move) is some(next) and next.ending() == :peaches_taken
}

// A move with which the Monkey King wins at once. The searches ask this of every position that they
// reach, so it adds up strengths first, and only plays out the few moves that could be enough.
pub fn winning_move(position: Position) -> Move? {
  claim if result is some(found) { takes_peaches(position, found) }

  for to in hex.garden {
    if win_by_gathering(position, to) is some(move) { return move }
  }

  for from in position.board.bodies() {
    for to in hex.garden {
      if win_by_arriving(position, from, to) is some(move) { return move }
    }
  }

  none
}

fn win_by_gathering(position: Position, at: Cell) -> Move? {
  board = position.board
  if not board.has_body(at) { return none }
  if board.strength(at) + board.strength_in_sight(at) < goal { return none }
  if_winning(position, Move { kind: :gather, from: at, to: at })
}

fn win_by_arriving(position: Position, from: Cell, to: Cell) -> Move? {
  board = position.board
  if board.strength(from) + board.strength(to) < goal { return none }
  for kind in [Kind.merge, Kind.leap] {
    if if_winning(position, Move { kind, from, to }) is some(move) { return move }
  }

  none
}

fn if_winning(position: Position, move: Move) -> Move? {
  if takes_peaches(position, move) { move } else { none }
}

// How the Monkey King would win if Heaven did nothing about it.
pub fn looming_win(position: Position) -> Move? {
  winning_move(Position { ..position, turn: :monkey })
}

// The bodies that one march could surround.
pub fn exposed(board: Board) -> List<Cell> {
  var found = List<Cell>()
  bodies = board.bodies()
  for march in choices.marches(board) {
    var marched = copy board
    moves.make(edit marched, march)
    for cell in bodies {
      if marched.is_surrounded(cell) and not found.has(cell) { found.push(cell) }
    }
  }

  found.sorted()
}
