// Heaven has few moves and is thorough, so it tries every line to a fixed depth, by alpha-beta.
import random
import ../rules/choices
import ../rules/moves { Move }
import ../rules/position { Position, full_incense, has_a_move_until_it_ends }
import ../rules/threats
import ./judge

part proofs/heaven

const victory = 10_000

// A win is worth this much more for each move of incense that's left. That's more than any level's
// whim, so no commander dawdles over a win or hurries to a loss.
const haste = 100
const quickest_victory = victory + haste * full_incense
const unbounded = 2 * victory

// `depth` counts the moves of both sides. Each march is misjudged by up to `whim` points.
pub data Skill { depth: Int, whim: Int } where depth >= 1 and 0 <= whim <= unbounded

// Of `marches` that were allowed, `fatal` would have let the Monkey King win with his next move.
pub data Verdict { move: Move, marches: Int, fatal: Int, positions: Int }

type Search { positions: Int = 0 }

fn Search.count_position(edit self) { @positions += 1 }

pub fn choose(position: Position, skill: Skill, seed: Int) -> Verdict? {
  // If any march would leave the Monkey King with no winning move, then the one that's chosen does.
  claim if any march: Move { is_safe(position, march) } {
    result is some(verdict) and is_safe(position, verdict.move)
  }

  claim if result is some(verdict) { position.allows(verdict.move) }
  claim if result is none {
    every move: Move { not position.allows(move) }
  }

  claim if result is some(verdict) and skill.whim <= judge.limit {
    is_nearly_best(position, skill.depth, skill.whim, verdict.move)
  }

  claim if skill.whim < haste and any march: Move { subdues(position, march) } {
    result is some(verdict) and subdues(position, verdict.move)
  }

  claim never panics except [Search.count_position, "deep recursion"]
  claim terminates

  marches = choices.all(position)
  safe = marches.filter(march => is_safe(position, march))
  if marches.is_empty() { return none }

  // However careless the commander, he only picks among the safe marches while there are any.
  candidates = if safe.is_empty() { marches[..] } else { safe[..] }
  fatal = marches.size - safe.size
  var search = Search { positions: marches.size - candidates.size }
  move = candidates[search.best_index(position, candidates, skill, seed)]
  Verdict { move, marches: marches.size, fatal, positions: search.positions }
}

pub fn is_safe(position: Position, march: Move) -> Bool {
  claim result
    == (position.after(march) is some(marched)
      and every reply: Move { not threats.takes_peaches(marched, reply) })

  position.after(march) is some(next) and threats.winning_move(next) is none
}

pub spec fn subdues(position: Position, march: Move) -> Bool {
  position.turn == :heaven and position.after(march)?.ending() == :monkey_subdued
}

// Whether the Monkey King can force a score of `target` or more, if both sides try every move to
// this depth. This is minimax, with no pruning.
spec fn can_score(position: Position, depth: Int, target: Int) -> Bool {
  opaque

  decreases position.most_moves_left()

  if final_score(position, depth) is some(score) { return score >= target }
  if position.turn == :monkey {
    any move: Move {
      position.after(move) is some(next) and can_score(next, depth - 1, target)
    }
  } else {
    every march: Move {
      if position.after(march) is some(next) { can_score(next, depth - 1, target) }
    }
  }
}

// The score of a position where a line ends. No line ends while a win looms that Heaven may stop.
spec fn final_score(position: Position, depth: Int) -> Int? {
  win = victory + haste * position.incense
  if position.ending() is some(ending) {
    return if ending == :peaches_taken { win } else { -win }
  }

  if threats.looming_win(position) is not none {
    return if position.turn == :monkey { win - haste } else { none }
  }

  if depth <= 0 { judge.score(position.board) } else { none }
}

// The worst that can befall the Monkey King is to lose now, or after his move if it's his turn.
spec fn worst_score(position: Position) -> Int {
  has_a_move = position.turn == :monkey and position.ending() is none
  -victory - haste * if has_a_move { position.incense - 1 } else { position.incense }
}

spec fn leads_to(position: Position, move: Move, depth: Int, target: Int) -> Bool {
  position.after(move) is some(next) and can_score(next, depth - 1, target)
}

// By minimax, `chosen` holds the Monkey King to some score, and no safe march beats that by more
// than the commander's whim.
pub spec fn is_nearly_best(position: Position, depth: Int, whim: Int, chosen: Move) -> Bool {
  any score: Int {
    not leads_to(position, chosen, depth, score + 1) and every march: Move {
      not is_safe(position, march) or leads_to(position, march, depth, score - whim)
    }
  }
}

fn Search.best_index(
  edit self,
  position: Position,
  marches: [Move],
  skill: Skill,
  seed: Int,
) -> Int {
  proved require every march in marches { position.allows(march) }
  proved require every march: Move { marches.has(march) or not is_safe(position, march) }
  claim if not marches.is_empty() and skill.whim <= judge.limit {
    is_nearly_best(position, skill.depth, skill.whim, marches[result])
  }

  claim if skill.whim < haste and any march in marches { subdues(position, march) } {
    subdues(position, marches[result])
  }

  spec won = worst_score(position)
  var rng = random.new(seed), best = 0, lowest = unbounded
  for i, march in marches {
    invariant -quickest_victory <= lowest <= unbounded
    invariant if i == 0 {
      lowest == unbounded
    } else {
      skill.whim > judge.limit or is_best_at(position, skill, marches[best], marches[..i], lowest)
    }

    // Only a march that wins now can score within `haste` of such a win.
    invariant position.turn == :monkey or lowest >= won + haste or subdues(position, marches[best])
    invariant every tried in marches[..i] {
      if subdues(position, tried) { lowest <= won + skill.whim }
    }

    error = rng.between(0, skill.whim)
    score = error + @value(position.following(march), skill.depth - 1, -unbounded, lowest - error)
    proof if skill.whim <= judge.limit {
      one_more_march(position, skill, marches, i, best, lowest, score - error, error)
    }

    if score < lowest {
      lowest = score
      best = i
    }
  }

  best
}

// The score for the Monkey King, which is only exact if it's between `floor` and `ceiling`.
fn Search.value(edit self, position: Position, depth: Int, floor: Int, ceiling: Int) -> Int {
  proved require position.is_playable()
  proved require depth >= 0 or (depth == -1 and position.turn == :monkey)
  decreases position.most_moves_left()
  claim min(ceiling, worst_score(position)) <= result <= max(floor, quickest_victory)
  claim if position.ending() == :peaches_taken { result >= victory }
  claim if position.ending() == :monkey_subdued { result == worst_score(position) }
  claim if result > floor { can_score(position, depth, result) }
  claim if result < ceiling { not can_score(position, depth, result + 1) }

  @count_position()
  win = victory + haste * position.incense
  if position.ending() is some(ending) {
    return if ending.winner() == :monkey { win } else { -win }
  }

  // The search never stops where doubles could merge into a win, since the judge can't see that.
  is_looming = threats.looming_win(position) is not none
  if is_looming and position.turn == :monkey { return win - haste }
  if depth <= 0 and not is_looming { return judge.score(position.board) }

  var low = floor, high = ceiling
  options = if depth > 1 { likeliest_first(position) } else { choices.all(position) }
  proof has_a_move_until_it_ends(position)
  for i, move in options {
    invariant if position.turn == :monkey {
      high == ceiling
        and low <= max(floor, quickest_victory)
        and (i == 0 or low >= min(ceiling, worst_score(position)))
    } else {
      low == floor
        and high >= min(ceiling, worst_score(position))
        and (i == 0 or high <= max(floor, quickest_victory))
    }

    invariant if position.turn == :monkey {
      has_raised(position, depth, options[..i], floor, low)
    } else {
      has_lowered(position, depth, options[..i], ceiling, high)
    }

    score = @value(position.following(move), depth - 1, low, high)
    proof one_more_move(position, depth, options, i, score, floor, ceiling, low, high)
    if position.turn == :monkey { low = max(low, score) } else { high = min(high, score) }
    if low >= high { break }
  }

  proof a_line_goes_on(position, depth, low + 1)
  proof a_line_goes_on(position, depth, high)
  if position.turn == :monkey { low } else { high }
}

// Trying good moves early lets alpha-beta skip more of the rest.
fn likeliest_first(position: Position) -> List<Move> {
  claim every move: Move { result.has(move) == position.allows(move) }

  sign = if position.turn == :monkey { -1 } else { 1 }
  scored =
    choices.all(position).map(move => (sign * judge.score(position.following(move).board), move))
  scored.sorted_by(it => it.0).map(it => it.1)
}
