// Why pruning never changes a score.
part of heaven

proof fn a_line_goes_on(position: Position, depth: Int, target: Int) {
  require final_score(position, depth) is none
  claim can_score(position, depth, target)
    == if position.turn == :monkey {
      any move: Move { leads_to(position, move, depth, target) }
    } else {
      every march: Move {
        not position.allows(march) or leads_to(position, march, depth, target)
      }
    }

  unfold can_score(position, depth, target)
}

proof fn less_is_easier(position: Position, depth: Int, less: Int, more: Int) {
  decreases position.most_moves_left()
  claim if less <= more and can_score(position, depth, more) { can_score(position, depth, less) }

  prove every move: Move {
    if less <= more and leads_to(position, move, depth, more) {
      leads_to(position, move, depth, less)
    }
  } by {
    if position.after(move) is some(next) { less_is_easier(next, depth - 1, less, more) }
  }
}

// The Monkey King can get `low`, unless it's still the floor, and no move that was tried gets more.
spec fn has_raised(position: Position, depth: Int, tried: [Move], floor: Int, low: Int) -> Bool {
  (low == floor or can_score(position, depth, low))
    and every move in tried { not leads_to(position, move, depth, low + 1) }
}

// Heaven can hold him to `high`, unless it's still the ceiling, and no march so far does better.
spec fn has_lowered(
  position: Position,
  depth: Int,
  tried: [Move],
  ceiling: Int,
  high: Int,
) -> Bool {
  (high == ceiling or not can_score(position, depth, high + 1))
    and every move in tried { leads_to(position, move, depth, high) }
}

proof fn one_more_move(
  position: Position,
  depth: Int,
  options: [Move],
  i: Int,
  score: Int,
  floor: Int,
  ceiling: Int,
  low: Int,
  high: Int,
) {
  require final_score(position, depth) is none
  require 0 <= i < options.size and position.allows(options[i])
  require score <= low or leads_to(position, options[i], depth, score)
  require score >= high or not leads_to(position, options[i], depth, score + 1)
  require floor <= low and high <= ceiling
  claim if position.turn == :monkey and has_raised(position, depth, options[..i], floor, low) {
    if score >= high {
      score <= low or can_score(position, depth, score)
    } else {
      has_raised(position, depth, options[..=i], floor, max(low, score))
    }
  }

  claim if position.turn == :heaven and has_lowered(position, depth, options[..i], ceiling, high) {
    if score <= low {
      score >= high or not can_score(position, depth, score + 1)
    } else {
      has_lowered(position, depth, options[..=i], ceiling, min(high, score))
    }
  }

  a_line_goes_on(position, depth, score)
  a_line_goes_on(position, depth, score + 1)
  if position.after(options[i]) is some(next) {
    less_is_easier(next, depth - 1, score + 1, low + 1)
    less_is_easier(next, depth - 1, high, score)
  }
}

spec fn is_best_at(
  position: Position,
  skill: Skill,
  chosen: Move,
  tried: [Move],
  score: Int,
) -> Bool {
  not leads_to(position, chosen, skill.depth, score + 1)
    and every march in tried { leads_to(position, march, skill.depth, score - skill.whim) }
}

proof fn less_is_easier_after(position: Position, depth: Int, less: Int, more: Int) {
  claim every move: Move {
    if less <= more and leads_to(position, move, depth, more) {
      leads_to(position, move, depth, less)
    }
  } by {
    if position.after(move) is some(next) { less_is_easier(next, depth - 1, less, more) }
  }
}

// `found` is what the search gave for the march, and `error` is how far that's misjudged.
proof fn one_more_march(
  position: Position,
  skill: Skill,
  marches: [Move],
  i: Int,
  best: Int,
  lowest: Int,
  found: Int,
  error: Int,
) {
  require 0 <= best <= i < marches.size and 0 <= error <= skill.whim
  require if i == 0 {
    found + error < lowest
  } else {
    is_best_at(position, skill, marches[best], marches[..i], lowest)
  }

  require leads_to(position, marches[i], skill.depth, found)
  require found + error >= lowest or not leads_to(position, marches[i], skill.depth, found + 1)
  claim if found + error < lowest {
    is_best_at(position, skill, marches[i], marches[..=i], found + error)
  } else {
    is_best_at(position, skill, marches[best], marches[..=i], lowest)
  }

  less_is_easier_after(position, skill.depth, found + 1, found + error + 1)
  less_is_easier_after(position, skill.depth, found + error - skill.whim, lowest - skill.whim)
  less_is_easier_after(position, skill.depth, min(found + error, lowest) - skill.whim, found)
}
