// Boards drawn as text, for the formations, the trials and the tests.
import ./board { Board, Piece, Strength }

// Reads a word for each cell: `.` if it's empty, `G` for a guard, or a body's strength.
pub fn read(picture: Str) -> Board {
  var pieces = List<Piece>()
  for word in picture.words() {
    pieces.push(read_piece(word) else panic("that isn't a piece"))
  }

  Board.of(pieces) else panic("no game has that board")
}

fn read_piece(word: Str) -> Piece? {
  match word {
    "." => :empty
    "G" => :guard
    else => :body(try Strength.of(try word.to_int()))
  }
}
