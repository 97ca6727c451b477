// A duel that's being arranged. Its pieces may stand anywhere until it begins.
import json { Json }
import ../rules/board { Piece }
import ../rules/hex { Cell }
import ../rules/start { Layout, Odds, Start, refusal }

pub data Arrangement { pieces: Layout, odds: Odds }
Arrangement is Json

pub fn Arrangement.of(start: Start) -> Arrangement {
  Arrangement { pieces: start.formation.pieces(), odds: start.odds }
}

// This is none if it would be refused.
pub fn Arrangement.start(self) -> Start? {
  claim (result is none) == (refusal(@pieces) is not none)
  claim if result is some(allowed) {
    allowed.position() is not none and Arrangement.of(allowed) == self
  }

  if refusal(@pieces) is not none { return none }
  Start { formation: :arranged(@pieces), odds: @odds }
}

pub type Change = put(Cell, Piece) | clear | give(Odds)

pub fn Arrangement.apply(edit self, change: Change) {
  match change {
    :put(cell, piece) => @pieces[cell] = piece
    :clear => @pieces = List.filled(hex.cell_count, Piece.empty)
    :give(odds) => @odds = odds
  }
}
