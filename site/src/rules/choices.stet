// Lists the moves that are allowed.
import ./board { Board }
import ./hex { Cell }
import ./moves { Move }
import ./position { Position }

pub fn all(position: Position) -> List<Move> {
  if position.ending() is not none { return [] }
  if position.turn == :heaven { return marches(position.board) }
  position.board.bodies().flat_map(from => for_body(position.board, from))
}

pub fn marches(board: Board) -> List<Move> {
  var found = List<Move>()
  for from in board.guards() {
    for direction in 0..6 {
      if hex.neighbor(from, direction) is some(to) and moves.admits_guard(board, to) {
        found.push(Move { kind: :march, from, to })
      }
    }
  }

  found
}

fn for_body(board: Board, from: Cell) -> List<Move> {
  strength = board.strength(from)
  var found: List<Move> = [Move { kind: :gather, from, to: from }]
  for direction in 0..6 {
    for i, to in hex.ray(from, direction) {
      match board.pieces[to] {
        :guard => found.push(Move { kind: :push, from, to })
        :body(_) => found.push(Move { kind: :merge, from, to })
        :empty => {
          found.push(Move { kind: :leap, from, to })
          for part in 1..strength {
            if i < moves.reach(part) { found.push(Move { kind: :split(part), from, to }) }
          }
        }
      }
    }
  }

  found.retain(move => moves.is_allowed(board, move))
  found
}
