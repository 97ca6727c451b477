// The moves that the page offers for the piece that's picked.
import ../rules/choices
import ../rules/hex { Cell }
import ../rules/moves { Move }
import ../rules/position { Position }
import ../rules/threats

pub table Outlook | remark: Str {
  quiet           | ""
  winning         | " That wins."
  capturing       | " That captures."
  exposed         | " Heaven could then capture."
  doomed          | " That loses a body at once."
  fatal           | " The Monkey King could then win."
}

// `strength` is what would stand where the move ends.
pub data Offer { move: Move, strength: Int, outlook: Outlook }

pub fn Offer.is_union(self) -> Bool { @move.kind is :merge | :gather }
pub fn Offer.is_dangerous(self) -> Bool { @outlook is :exposed | :doomed | :fatal }

// There's at most one offer for each cell. It sends exactly `portion`, or if that's none, the most
// that can get there.
pub fn for_piece(position: Position, from: Cell, portion: Int?) -> List<Offer> {
  claim every offer in result { offer.move.from == from and position.allows(offer.move) }

  // The number on an offer is the strength that its move really leaves there.
  claim every offer in result {
    offer.strength == moves.strength_after(position.board, offer.move, offer.move.to)
  }

  claim every offer in result { is_honest(position, offer.move, offer.outlook) }

  own = choices.all(position).filter(move => move.from == from and fits(move, portion))
  var found = List<Offer>()
  for to in hex.cells {
    ways = own.filter(move => move.to == to)
    move = ways.max_by(it => moves.arriving_strength(position.board, it)) else continue
    strength = moves.arriving_strength(position.board, move)
    found.push(Offer { move, strength, outlook: foresee(position, move) })
  }

  found
}

// Each mark is true, and a move that has none holds no surprise.
spec fn is_honest(position: Position, move: Move, outlook: Outlook) -> Bool {
  next = position.after(move) else return false
  wins = next.ending()?.winner() == position.turn
  captures = next.board.captured > position.board.captured
  opens_a_win = position.turn == :heaven and any reply: Move { threats.takes_peaches(next, reply) }
  is_answered = next.turn == :heaven
  match outlook {
    :winning => wins
    :fatal => opens_a_win
    :capturing => position.turn == :heaven and captures and not wins and not opens_a_win
    :doomed => position.turn == :monkey and captures and not wins
    :exposed => is_answered
      and not captures
      and any cell: Cell { threats.could_capture(next, cell) }
    :quiet => not wins and not captures and not opens_a_win and every cell: Cell {
      if is_answered and threats.could_capture(next, cell) {
        cell != move.from and cell != move.to and threats.could_capture(position, cell)
      }
    }
  }
}

fn fits(move: Move, portion: Int?) -> Bool {
  wanted = portion else return true
  move.kind is :split(part) and part == wanted
}

fn foresee(position: Position, move: Move) -> Outlook {
  proved require position.allows(move)
  claim is_honest(position, move, result)

  next = position.following(move)
  if next.ending()?.winner() == position.turn { return :winning }
  is_capture = next.board.captured > position.board.captured
  match position.turn {
    :heaven if threats.winning_move(next) is not none => :fatal
    :heaven if is_capture => :capturing
    :monkey if is_capture => :doomed
    :monkey if next.turn == :heaven and exposes(position, next, move) => :exposed
    else => :quiet
  }
}

// A body that has no part in the move, and was in danger already, carries a warning of its own.
fn exposes(position: Position, next: Position, move: Move) -> Bool {
  warned = threats.exposed(position)
  threats.exposed(next).any(cell => cell == move.from or cell == move.to or not warned.has(cell))
}
