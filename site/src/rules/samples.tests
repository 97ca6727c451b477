// Pieces, positions and moves for tests, written with the cells' names.
import ./board { Board, Piece }
import ./hex { at }
import ./moves { Kind, Move }
import ./position { Position, Side }
import ./start { Formation, Layout }

// Makes changes such as "c3=. b2=G a1=7" to some pieces: `.` empties a cell, `G` puts a guard
// there, and a number puts a body of that strength.
fn changed(take pieces: Layout, changes: Str) -> Layout {
  for change in changes.words() {
    pieces[at(change[..2])] = match change[3..] {
      "." => :empty
      "G" => :guard
      else => :body(change[3..].to_int() else panic("that isn't a piece"))
    }
  }

  pieces
}

// The Ring's twelve guards and no bodies, with these changes.
pub fn ring_with(changes: Str) -> Layout { changed(Formation.ring.pieces(), "i3=. {changes}") }

// The same pieces, halfway through a duel.
pub fn ring_position(changes: Str, turn: Side = :monkey) -> Position {
  board = Board.of(ring_with(changes)) else panic("no game has that board")
  Position { board, turn, incense: 10 }
}

// Guards fill the top two rows and c4, and doubles of 2 wall them in.
pub fn walled_in() -> Layout {
  guards = "a1=G a2=G a3=G a4=G a5=G b1=G b2=G b3=G b4=G b5=G b6=G c4=G"
  changed(List.filled(hex.cell_count, Piece.empty), "{guards} c1=2 c2=2 c3=2 c5=2 c6=2 c7=2")
}

pub fn move_of(kind: Kind, from: Str, to: Str) -> Move { Move { kind, from: at(from), to: at(to) } }
