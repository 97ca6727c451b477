// Moves, and starts that are refused, in plain words.
import ../rules/board { Board, Piece, guard_count, total_strength }
import ../rules/hex { Cell }
import ../rules/moves { Move }
import ../rules/position { goal }
import ../rules/start { Refusal }
import ../search/rival { Verdict }
import ./duel { Turn }
import ./offers { Offer }

// `board` is the one that the move is made on.
pub fn describe(board: Board, move: Move) -> Text {
  (from, to) = (hex.name(move.from), hex.name(move.to))
  strength = board.strength(move.from)
  made = moves.arriving_strength(board, move)
  match move.kind {
    :leap =>
      "{strength} {if moves.reach(strength) > 1 { "leaps" } else { "steps" }} from {from} to {to}"
    :split(part) => "{strength} at {from} splits off {part} to {to}"
    :merge => "{strength} at {from} merges into {to}, making {made}"
    :gather =>
      "{strength} at {from} gathers {board.in_sight(move.from).size} doubles, making {made}"
    :push => "{strength} at {from} pushes into {to}"
    :march => "A guard marches from {from} to {to}"
  }
}

pub fn retell(turn: Turn) -> Text {
  deed = describe(turn.before.board, turn.move)
  captives = turn.captives().map(((cell, strength)) => "{strength} at {hex.name(cell)}")
  if captives.is_empty() { "{deed}." } else { "{deed}. Heaven captures {captives.join(" and ")}!" }
}

pub fn advise(board: Board, offer: Offer) -> Text {
  "{describe(board, offer.move)}.{offer.outlook.remark}"
}

pub fn contents(piece: Piece, cell: Cell) -> Text {
  place = if hex.is_garden(cell) { "{hex.name(cell)}, in the garden" } else { hex.name(cell) }
  match piece {
    :empty => place
    :guard => "Guard at {place}"
    :body(strength) => "Monkey of {strength} at {place}"
  }
}

pub fn refuse(reason: Refusal) -> Text {
  match reason {
    :guard_in_garden => "No guard may stand in the garden."
    :guards(count) => "Heaven needs {guard_count} guards, and has {count}."
    :strength(placed) =>
      "The Monkey King needs {goal} to {total_strength} strength, and has {placed}."
    :surrounded(cell) => "The body at {hex.name(cell)} is surrounded."
    :already_won => "The Monkey King has already won."
  }
}

pub fn explain(verdict: Verdict) -> Text {
  match verdict {
    :of_heaven(found) => {
      effort = "He weighed {found.positions.with_noun("position", "positions")}, line by line."
      "{effort} {danger(found.fatal, found.marches)}"
    }
    :of_monkey(found) => {
      effort = "He daydreamed {found.daydreams.with_noun("future", "futures")}"
      "{effort} to choose among {found.choices} moves. {mood(found.hope)}"
    }
  }
}

fn danger(fatal: Int, marches: Int) -> Text {
  if fatal == 0 { return "No march would have let the doubles win next turn." }
  if fatal == marches { return "No march could stop the doubles from winning." }
  "Of his {marches} marches, {fatal} would have let the doubles win next turn."
}

fn mood(hope: F64) -> Str {
  if hope == 1.0 { return "He can already taste the peaches." }
  if hope == 0.0 { return "He sees no way out." }
  if hope >= 0.5 { "He likes his chances." } else { "He isn't laughing yet." }
}
