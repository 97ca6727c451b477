// The moves that the page offers for the piece that's picked.
import ../rules/choices
import ../rules/hex { Cell }
import ../rules/moves { Move }
import ../rules/position { Position }
import ../rules/threats

pub table Outlook | remark: Str {
  quiet           | ""
  winning         | " That wins."
  capturing       | " That captures."
  exposed         | " Heaven could then capture."
  doomed          | " That loses a body at once."
  fatal           | " The Monkey King could then win."
}

// `strength` is what would stand where the move ends.
pub data Offer { move: Move, strength: Int, outlook: Outlook }

pub fn Offer.is_union(self) -> Bool { @move.kind is :merge | :gather }

// There's at most one offer for each cell. It sends exactly `portion`, or if that's none, the most
// that can get there.
pub fn for_piece(position: Position, from: Cell, portion: Int?) -> List<Offer> {
  claim every offer in result { offer.move.from == from and position.allows(offer.move) }

  // The number on an offer is the strength that its move really leaves there.
  claim every offer in result {
    offer.strength == moves.strength_after(position.board, offer.move, offer.move.to)
  }

  own = choices.all(position).filter(move => move.from == from and fits(move, portion))
  var found = List<Offer>()
  for to in hex.cells {
    ways = own.filter(move => move.to == to)
    move = ways.max_by(it => moves.arriving_strength(position.board, it)) else continue
    strength = moves.arriving_strength(position.board, move)
    found.push(Offer { move, strength, outlook: foresee(position, move) })
  }

  found
}

fn fits(move: Move, portion: Int?) -> Bool {
  wanted = portion else return true
  move.kind is :split(part) and part == wanted
}

fn foresee(position: Position, move: Move) -> Outlook {
  proved require position.allows(move)

  next = position.following(move)
  if next.ending()?.winner() == position.turn { return :winning }
  is_capture = next.board.captured > position.board.captured
  match position.turn {
    :heaven if threats.winning_move(next) is not none => :fatal
    :heaven if is_capture => :capturing
    :monkey if is_capture => :doomed
    :monkey if next.turn == :heaven and exposes(next, move) => :exposed
    else => :quiet
  }
}

// Bodies that have no part in the move carry warnings of their own.
fn exposes(next: Position, move: Move) -> Bool {
  threats.exposed(next).any(cell => cell == move.from or cell == move.to)
}
