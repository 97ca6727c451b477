// The computer's players, of which each side has three.
import json { Json }
import ../rules/moves { Move }
import ../rules/position { Position, Side, has_a_move_until_it_ends }
import ../rules/threats
import ./heaven
import ./monkey

pub table Level | label: Str | commander: Str | depth: Int | whim: Int | king: Str
    | daydreams: Int {
  easy | "Easy" | "Mighty Spirit" | 1 | 90 | "Stone Monkey" | 12
  fair | "Fair" | "Prince Nezha"  | 2 | 20 | "Sun Wukong"   | 200
  hard | "Hard" | "Erlang Shen"   | 4 | 6  | "Great Sage"   | 3000
}

Level is Json

pub type Verdict = of_heaven(heaven.Verdict) | of_monkey(monkey.Verdict)

pub fn Level.player(self, side: Side) -> Str {
  if side == :monkey { @king } else { @commander }
}

pub fn Verdict.move(self) -> Move {
  match self {
    :of_heaven(verdict) => verdict.move
    :of_monkey(verdict) => verdict.move
  }
}

// This is none once the duel is over.
pub fn think(position: Position, level: Level, seed: Int) -> Verdict? {
  claim if result is some(verdict) { position.allows(verdict.move()) }
  claim if position.is_playable() { (result is none) == (position.ending() is not none) }

  // At every level, Heaven leaves the doubles no winning move if it can help it.
  claim if position.turn == :heaven and any march: Move { heaven.is_safe(position, march) } {
    result is some(verdict) and heaven.is_safe(position, verdict.move())
  }

  claim if position.turn == :heaven and result is some(verdict) {
    heaven.is_nearly_best(position, level.depth, level.whim, verdict.move())
  }

  // At every level, the Monkey King takes a win that's there.
  claim if any move: Move { threats.takes_peaches(position, move) } {
    result is some(verdict) and threats.takes_peaches(position, verdict.move())
  }

  // So does Heaven.
  claim if any march: Move { heaven.subdues(position, march) } {
    result is some(verdict) and heaven.subdues(position, verdict.move())
  }

  // Only running out of stack, or a count that overflows, could keep it from answering.
  claim never panics except [heaven.Search.count_position, monkey.Node.record, "deep recursion"]
  claim terminates

  proof if position.is_playable() and position.ending() is none {
    has_a_move_until_it_ends(position)
  }

  skill = heaven.Skill { depth: level.depth, whim: level.whim }
  match position.turn {
    :heaven => :of_heaven(try heaven.choose(position, skill, seed))
    :monkey => :of_monkey(try monkey.choose(position, level.daydreams, seed))
  }
}
