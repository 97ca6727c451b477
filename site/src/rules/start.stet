// How a duel starts: where the pieces stand, the odds that are given, and which starts are refused.
import json { Json }
import ./board { Board, Piece, guard_count, strength_of, total_strength }
import ./hex { Cell }
import ./moves { Move }
import ./picture
import ./position { Position, Side, can_march, full_incense, goal, opening }

// A piece for each cell. Unlike a Board, it needn't be one that any game could have.
pub type Layout = List<Piece> where it.size == hex.cell_count
pub type Formation = ring | pincer | watchtowers | arranged(Layout)

pub type Opener = monkey_twice | monkey_once | heaven
pub type StartingIncense = Int where 1 <= it <= full_incense
pub data Odds { incense: StartingIncense = full_incense, opener: Opener = :monkey_twice }

pub data Start { formation: Formation = :ring, odds: Odds = Odds {} }

Formation is Json
Opener is Json
Odds is Json
Start is Json

// The formations that are always on offer, each with its own odds.
pub const standard: List<Start> = [
  Start {},
  Start { formation: :pincer, odds: Odds { opener: :heaven } },
  Start { formation: :watchtowers },
]

pub type Refusal = guard_in_garden | guards(Int) | strength(Int) | surrounded(Cell) | already_won

pub fn Formation.pieces(self) -> Layout {
  match self {
    :ring => opening.board.pieces
    :pincer => pincer_board.pieces
    :watchtowers => watchtowers_board.pieces
    :arranged(pieces) => pieces
  }
}

pub fn count_guards(pieces: Layout) -> Int { pieces.count(piece => piece is :guard) }
pub fn count_strength(pieces: Layout) -> Int { pieces.sum(strength_of) }

// The first reason why no duel may begin with these pieces.
pub fn refusal(pieces: Layout) -> Refusal? {
  spec is_garden_free = every cell in hex.garden { pieces[cell] is not :guard }
  spec guards = pieces.count(piece => piece is :guard)
  spec placed = pieces.sum(strength_of)
  claim if not is_garden_free {
    result == :guard_in_garden
  } else if guards != 12 {
    result == :guards(guards)
  } else if not (8 <= placed <= 12) {
    result == :strength(placed)
  } else {
    Board.of(pieces) is some(board) and is_true_of(board, result)
  }

  claim never panics

  if hex.garden.any(cell => pieces[cell] is :guard) { return :guard_in_garden }
  if count_guards(pieces) != guard_count { return :guards(count_guards(pieces)) }
  strength = count_strength(pieces)
  if strength < goal or strength > total_strength { return :strength(strength) }

  laid_out = Board.of(pieces) else panic("a game could have these pieces")
  for cell in 0..hex.cell_count {
    if laid_out.is_caught(cell) { return :surrounded(cell) }
  }

  if hex.garden.any(cell => laid_out.strength(cell) >= goal) { :already_won } else { none }
}

// What's left to refuse once the pieces have been counted. Cells are numbered in the order of their
// names.
spec fn is_true_of(board: Board, found: Refusal?) -> Bool {
  if found is some(:surrounded(named)) {
    return board.is_caught(named)
      and every cell: Cell { cell >= named or not board.is_caught(cell) }
  }

  has_won = any cell in hex.garden { board.strength(cell) >= 8 }
  (every cell: Cell { not board.is_caught(cell) })
    and if has_won { found == :already_won } else { found is none }
}

// This is none for a start that's refused.
pub fn Start.position(self) -> Position? {
  claim (result is none) == (refusal(@formation.pieces()) is not none)
  claim if result is some(first) {
    first.board.pieces == @formation.pieces()
      and first.incense == @odds.incense
      and first.is_heaven_asleep == (@odds.opener == :monkey_twice)
      and (first.turn == :heaven)
        == (@odds.opener == :heaven
          and any move: Move { move.kind is :march and moves.is_allowed(first.board, move) })
  }

  // No duel is over, or stuck, before anyone has moved.
  claim if result is some(first) { first.ending() is none and first.is_playable() }
  claim never panics

  pieces = @formation.pieces()
  if refusal(pieces) is not none { return none }
  board = Board.of(pieces) else panic("the pieces weren't refused")
  turn = if @odds.opener == :heaven and can_march(board) { Side.heaven } else { Side.monkey }
  Position { board, turn, incense: @odds.incense, is_heaven_asleep: @odds.opener == :monkey_twice }
}

// The start that carries on from a position. This is none if the duel is over there.
pub fn Start.at(position: Position) -> Start? {
  proved require position.is_playable() and not position.is_heaven_asleep
  claim (result is none) == (position.ending() is not none)
  claim if result is some(resumed) { resumed.position() == position }
  claim if result is some(resumed) {
    resumed.odds.opener == if position.turn == :heaven { Opener.heaven } else { Opener.monkey_once }
  }

  claim never panics

  if position.ending() is not none { return none }
  opener = if position.turn == :heaven { Opener.heaven } else { Opener.monkey_once }
  Start {
    formation: :arranged(position.board.pieces),
    odds: Odds { incense: position.incense, opener },
  }
}

const pincer_board = picture.read("""
        . . 6 . .
       . . . . . .
      . . G G G . .
     . . G . . G . .
    . . G . . . G . .
     . . G . . G . .
      . . G G G . .
       . . . . . .
        . . 6 . .
    """)

const watchtowers_board = picture.read("""
        . . . . .
       G . . . . G
      . . . G . . .
     . . G . . G . .
    . G . . . . . G .
     . . G . . G . .
      . . . G . . .
       G . . . . G
        . . 12 . .
    """)
