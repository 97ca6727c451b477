// A moment in a duel: the board, whose turn it is, and whether anyone has won.
import ./board { Board, total_strength }
import ./hex
import ./moves { Move }
import ./picture

part proofs/position

// The Monkey King wins with one body of this strength in the garden.
pub const goal = 8

// Once this much has been captured, too little is left to reach the goal.
pub const fatal_loss = total_strength - goal + 1

pub type Side = monkey | heaven
pub type Ending = peaches_taken | monkey_subdued | incense_burned

// The number of moves that the Monkey King has left.
pub const full_incense = 20
pub type Incense = Int where 0 <= it <= full_incense

pub data Position { board: Board, turn: Side, incense: Incense, is_heaven_asleep: Bool = false }

// Heaven is slow to wake, so the Monkey King opens with two moves. With only one, good guards hunt
// him down against the edge before he has got anywhere.
pub const opening = Position {
  board: picture.read("""
        . . . . .
       . . . . . .
      . . G G G . .
     . . G . . G . .
    . . G . . . G . .
     . . G . . G . .
      . . G G G . .
       . . . . . .
        . . 12 . .
    """),
  turn: :monkey,
  incense: full_incense,
  is_heaven_asleep: true,
}

pub fn Ending.winner(self) -> Side {
  if self == :peaches_taken { :monkey } else { :heaven }
}

pub fn mover(move: Move) -> Side {
  if move.kind is :march { :heaven } else { :monkey }
}

pub fn Position.ending(self) -> Ending? {
  if hex.garden.any(cell => @board.strength(cell) >= goal) { return :peaches_taken }
  if @board.captured >= fatal_loss { return :monkey_subdued }
  if @incense <= 0 { return :incense_burned }
  none
}

pub fn Position.allows(self, move: Move) -> Bool {
  mover(move) == @turn and moves.is_allowed(@board, move) and @ending() is none
}

// This is true of each position in a duel. The searches also ask what a side could do out of turn,
// so it isn't true of every Position.
pub fn Position.is_playable(self) -> Bool {
  not hex.cells.any(cell => @board.is_caught(cell)) and (@turn == :monkey or can_march(@board))
}

// This falls with every move of either side.
pub spec fn Position.most_moves_left(self) -> Int {
  2 * @incense + if @turn == :heaven { 1 } else { 0 }
}

// The rules have no stalemate.
pub proof fn has_a_move_until_it_ends(position: Position) {
  require position.is_playable() and position.ending() is none
  claim any move: Move { position.allows(move) }

  if position.turn == :monkey { some_body_can_move(position.board) }
}

// This is none for a move that isn't allowed.
pub fn Position.after(self, move: Move) -> Position? {
  claim (result is not none) == @allows(move)
  claim if result is some(next) {
    every cell: hex.Cell { not next.board.is_caught(cell) }
  }

  // Each cell has what the move left there, unless it's now surrounded.
  claim if result is some(next) {
    every cell: hex.Cell {
      next.board.strength(cell)
        == if next.board.is_surrounded(cell) { 0 } else { moves.strength_after(@board, move, cell) }
    }
  }

  // What's counted as captured is the strength in the surrounded cells, and no other.
  claim if result is some(next) {
    next.board.captured
      == @board.captured + hex.cells.sum(cell => if next.board.is_surrounded(cell) {
        moves.strength_after(@board, move, cell)
      } else {
        0
      })
  }

  claim if result is some(next) {
    every cell: hex.Cell {
      next.board.has_guard(cell) == moves.has_guard_after(@board, move, cell)
    }
  }

  // Each of the Monkey King's moves burns incense, and Heaven never moves twice, so a duel ends.
  claim if result is some(next) {
    if @turn == :monkey {
      next.incense == @incense - 1
    } else {
      next.incense == @incense and next.turn == :monkey
    }
  }

  claim if result is some(next) { next.is_playable() }

  // Heaven is only asleep until the first move.
  claim if result is some(next) { not next.is_heaven_asleep }

  // So no move tries to make a double of less than one unit.
  claim never panics

  if not @allows(move) { return none }
  var board = copy @board
  moves.make(edit board, move)
  board.capture_surrounded()
  if @turn == :heaven { return Position { board, turn: :monkey, incense: @incense } }

  turn = if @is_heaven_asleep or not can_march(board) { Side.monkey } else { Side.heaven }
  Position { board, turn, incense: @incense - 1 }
}

// The position after a move that's known to be allowed.
pub fn Position.following(self, move: Move) -> Position {
  proved require @allows(move)

  @after(move) else panic("that move isn't allowed")
}

pub fn can_march(board: Board) -> Bool {
  claim result == any move: Move { move.kind is :march and moves.is_allowed(board, move) }

  proof marches_go_to_neighbors(board)
  prove every cell: hex.Cell { hex.cells[cell] == cell }
  for i, from in hex.cells {
    invariant every done: hex.Cell {
      every way: hex.Direction { done >= i or not can_step(board, done, way) }
    }

    if not board.has_guard(from) { continue }
    for direction in 0..6 {
      invariant every way: hex.Direction { way >= direction or not can_step(board, from, way) }

      if hex.neighbor(from, direction) is some(to) and moves.admits_guard(board, to) { return true }
    }
  }

  false
}
