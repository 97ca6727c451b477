// A duel that's being arranged. Its pieces may stand anywhere until it begins.
import ../rules/board { Piece }
import ../rules/hex { Cell }
import ../rules/start { Layout, Odds, Start }

pub data Arrangement { pieces: Layout, odds: Odds }

pub fn Arrangement.of(start: Start) -> Arrangement {
  Arrangement { pieces: start.formation.pieces(), odds: start.odds }
}

pub fn Arrangement.start(self) -> Start { Start { formation: :arranged(@pieces), odds: @odds } }

pub type Change = put(Cell, Piece) | clear | give(Odds)

pub fn Arrangement.apply(edit self, change: Change) {
  match change {
    :put(cell, piece) => @pieces[cell] = piece
    :clear => @pieces = List.filled(hex.cell_count, Piece.empty)
    :give(odds) => @odds = odds
  }
}
