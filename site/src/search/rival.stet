// The computer's players, of which each side has three.
import json { Json }
import ../rules/moves { Move }
import ../rules/position { Position, Side }
import ./heaven
import ./monkey

pub table Level | label: Str | commander: Str | depth: Int | whim: Int | king: Str
    | daydreams: Int {
  easy | "Easy" | "Mighty Spirit" | 1 | 90 | "Stone Monkey" | 12
  fair | "Fair" | "Prince Nezha"  | 2 | 20 | "Sun Wukong"   | 200
  hard | "Hard" | "Erlang Shen"   | 4 | 6  | "Great Sage"   | 3000
}

Level is Json

pub type Verdict = of_heaven(heaven.Verdict) | of_monkey(monkey.Verdict)

pub fn Level.player(self, side: Side) -> Str {
  if side == :monkey { @king } else { @commander }
}

pub fn Verdict.move(self) -> Move {
  match self {
    :of_heaven(verdict) => verdict.move
    :of_monkey(verdict) => verdict.move
  }
}

// This is none once the duel is over.
pub fn think(position: Position, level: Level, seed: Int) -> Verdict? {
  skill = heaven.Skill { depth: level.depth, whim: level.whim }
  match position.turn {
    :heaven => :of_heaven(try heaven.choose(position, skill, seed))
    :monkey => :of_monkey(try monkey.choose(position, level.daydreams, seed))
  }
}
