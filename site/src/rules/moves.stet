// The six kinds of move: when each is allowed, and what it does to the board.
import json { Json }
import ./board { Board, Piece, Strength }
import ./hex { Cell }

// A body needs this much strength for each guard that it pushes.
pub const strength_to_push = 4

pub type Kind = leap | split(Strength) | merge | gather | push | march

// A body that gathers stays where it is, so then `from` and `to` are the same.
pub data Move { kind: Kind, from: Cell, to: Cell }

Kind is Json
Move is Json

// How far this much strength can leap, or be thrown as a new double.
pub table reach(strength: Int) -> Int {
  1     => 3
  2..=3 => 2
  else  => 1
}

pub fn is_allowed(board: Board, move: Move) -> Bool {
  Move { kind, from, to } = move
  match kind {
    :leap => board.has_body(from) and can_land(board, from, to, board.strength(from))
    :split(part) => part < board.strength(from) and can_land(board, from, to, part)
    :merge => board.has_body(from) and can_see(board, from, to)
    :gather => board.has_body(from) and from == to and board.in_sight(from).size >= 2
    :push => pushed_into(board, from, to) is not none
    :march => board.has_guard(from) and hex.distance(from, to) == 1 and admits_guard(board, to)
  }
}

// A leap passes over anything, so only the cell where it lands has to be empty.
fn can_land(board: Board, from: Cell, to: Cell, strength: Int) -> Bool {
  board.is_empty(to)
    and hex.direction_to(from, to) is not none
    and hex.distance(from, to) <= reach(strength)
}

fn can_see(board: Board, from: Cell, to: Cell) -> Bool {
  hex.direction_to(from, to) is some(direction) and board.sighted(from, direction) == to
}

// The guards are forbidden to set foot in the garden.
pub fn admits_guard(board: Board, cell: Cell) -> Bool {
  board.is_empty(cell) and not hex.is_garden(cell)
}

// The cell behind the row of guards that starts at `to`, if the body at `from` can push them all.
pub fn pushed_into(board: Board, from: Cell, to: Cell) -> Cell? {
  claim if result is some(cell) {
    board.has_body(from) and board.has_guard(to) and admits_guard(board, cell)
  }

  if hex.distance(from, to) != 1 or not board.has_body(from) or not board.has_guard(to) {
    return none
  }

  line = hex.ray(from, try hex.direction_to(from, to))
  row_length = try line.find_where(cell => not board.has_guard(cell))
  behind = line[row_length]
  is_strong_enough = board.strength(from) >= row_length * strength_to_push
  if is_strong_enough and admits_guard(board, behind) { behind } else { none }
}

// What a move takes from the body in this cell.
spec fn sent_from(board: Board, move: Move, cell: Cell) -> Int {
  match move.kind {
    :leap | :merge | :push if cell == move.from => board.strength(cell)
    :split(part) if cell == move.from => part
    :gather if board.in_sight(move.from).has(cell) => board.strength(cell)
    else => 0
  }
}

// What a move takes from all the bodies together.
spec fn sent(board: Board, move: Move) -> Int {
  if move.kind is not :gather { return sent_from(board, move, move.from) }
  board.in_sight(move.from).sum(cell => board.strength(cell))
}

// The strength that a move should leave in a cell, before anything is captured.
pub spec fn strength_after(board: Board, move: Move, cell: Cell) -> Int {
  board.strength(cell)
    + if cell == move.to { sent(board, move) } else { -sent_from(board, move, cell) }
}

pub spec fn has_guard_after(board: Board, move: Move, cell: Cell) -> Bool {
  match move.kind {
    :march => cell == move.to or (board.has_guard(cell) and cell != move.from)
    :push =>
      pushed_into(board, move.from, move.to) == cell or (board.has_guard(cell) and cell != move.to)
    else => board.has_guard(cell)
  }
}

// The strength that a move leaves in the cell where it ends, unless that's captured.
pub fn arriving_strength(board: Board, move: Move) -> Int {
  claim if is_allowed(board, move) { result == strength_after(board, move, move.to) }

  match move.kind {
    :split(part) => part
    :gather => board.strength(move.from) + board.strength_in_sight(move.from)
    else => board.strength(move.from) + board.strength(move.to)
  }
}

pub fn make(edit board: Board, move: Move) {
  proved require is_allowed(board, move)
  claim every cell: Cell {
    cell == move.to or board.strength(cell) <= old board.strength(cell)
  }

  // Just what's sent arrives, and nothing is lost on the way.
  claim every cell: Cell {
    board.strength(cell) == strength_after(old board, move, cell)
  }

  claim board.captured == old board.captured
  claim every cell: Cell {
    board.has_guard(cell) == has_guard_after(old board, move, cell)
  }

  claim never panics

  Move { kind, from, to } = move
  match kind {
    :leap | :merge => board.transfer(from, to, board.strength(from))
    :split(part) => board.transfer(from, to, part)
    :gather => gather(edit board, to)
    :march => board.move_guard(from, to)
    :push => {
      // Guards are all alike, so moving the first to the back shifts the whole row.
      board.move_guard(to, pushed_into(board, from, to) else panic("the push was allowed"))
      board.transfer(from, to, board.strength(from))
    }
  }
}

fn gather(edit board: Board, caller: Cell) {
  require board.has_body(caller)
  claim board.strength(caller) == old board.strength(caller) + old board.strength_in_sight(caller)
  claim every cell: Cell {
    cell == caller
      or board.pieces[cell]
        == if (old board).in_sight(caller).has(cell) { Piece.empty } else { old board.pieces[cell] }
  }

  claim board.captured == old board.captured
  claim never panics

  spec before = board
  doubles = board.in_sight(caller)
  for i, double in doubles {
    invariant board.strength(caller)
      == before.strength(caller) + doubles[..i].sum(cell => before.strength(cell))
    invariant every cell: Cell {
      cell == caller
        or board.pieces[cell]
          == if doubles[..i].has(cell) { Piece.empty } else { before.pieces[cell] }
    }

    invariant board.captured == before.captured

    board.transfer(double, caller, board.strength(double))
  }
}
