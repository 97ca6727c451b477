// Lists the moves that are allowed.
import ./board { Board, Strength }
import ./hex { Cell }
import ./moves { Move }
import ./position { Position }

part proofs/choices

pub fn all(position: Position) -> List<Move> {
  claim every move: Move { result.has(move) == position.allows(move) }
  claim never panics

  if position.ending() is not none { return [] }
  if position.turn == :heaven { return marches(position.board) }
  position.board.bodies().flat_map(from => for_body(position.board, from))
}

pub fn marches(board: Board) -> List<Move> {
  claim every move: Move { result.has(move) == is_march(board, move) }

  var found = List<Move>()
  guards = board.guards()
  for i, from in guards {
    invariant every move: Move {
      found.has(move) == (is_march(board, move) and guards[..i].has(move.from))
    }

    for direction in 0..6 {
      invariant every move in found { is_march(board, move) and guards[..=i].has(move.from) }
      invariant every move: Move {
        if is_march(board, move)
            and (guards[..i].has(move.from) or (move.from == from and heading(move) < direction)) {
          found.has(move)
        }
      }

      proof hex.ray_runs_straight(from, direction)
      proof moves_follow_rays(board)
      if hex.neighbor(from, direction) is some(to) and moves.admits_guard(board, to) {
        found.push(Move { kind: :march, from, to })
      }
    }
  }

  found
}

fn for_body(board: Board, from: Cell) -> List<Move> {
  claim every move in result { move.kind is not :march and moves.is_allowed(board, move) }
  claim every move: Move {
    if is_open_to(board, from, move) { result.has(move) }
  }

  strength = board.strength(from)
  var found: List<Move> = [Move { kind: :gather, from, to: from }]
  proof moves_follow_rays(board)
  for direction in 0..6 {
    // Every allowed move lies on one of the six rays, so after the last, none is missing.
    invariant lists_up_to(found, board, from, direction, 0)
    invariant every move in found { move.kind is not :march }

    for i, to in hex.ray(from, direction) {
      invariant every move in found { move.kind is not :march }
      invariant lists_up_to(found, board, from, direction, i)

      match board.pieces[to] {
        :guard => found.push(Move { kind: :push, from, to })
        :body(_) => found.push(Move { kind: :merge, from, to })
        :empty => {
          found.push(Move { kind: :leap, from, to })
          for part in 1..strength {
            invariant every less: Strength {
              if less < part and i < moves.reach(less) {
                found.has(Move { kind: :split(less), from, to })
              }
            }

            if i < moves.reach(part) { found.push(Move { kind: :split(part), from, to }) }
          }
        }
      }
    }
  }

  found.retain(move => moves.is_allowed(board, move))
  found
}
