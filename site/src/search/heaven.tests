import ../rules/choices { scattered }
import ../rules/hex { at }
import ../rules/position { opening }
import ../rules/samples { move_of, ring_position }

const hopeless = Skill { depth: 1, whim: 15_000 }

test "even a hopeless commander blocks the line along which two doubles would merge" (seed: u16) {
  position = ring_position("e2=7 e6=1 a3=4 e3=. i5=G", turn: :heaven)
  verdict = choose(position, hopeless, seed) else panic("there are marches")
  expect verdict.move.to == at("e3")
  expect verdict.marches - verdict.fatal == 2
}

test "Heaven still marches when nothing can save it" {
  position = ring_position("e4=3 e5=2 e6=3", turn: :heaven)
  verdict = choose(position, hopeless, 1) else panic("there are marches")
  expect position.allows(verdict.move)
  expect (verdict.marches, verdict.fatal, verdict.positions) == (30, 30, 30)
}

test "Heaven springs a trap that's ready" {
  position = ring_position("h3=4 a3=8 c3=. i4=G", turn: :heaven)
  skill = Skill { depth: each(1, 2), whim: 10 }
  expect choose(position, skill, 1)?.move == move_of(:march, "i4", "i3")
}

test "there's no march once the duel is over" {
  expect choose(ring_position("e5=8", turn: :heaven), hopeless, 1) is none
}

fn plain_minimax(position: Position, depth: Int) -> Int {
  if position.ending() == :peaches_taken { return victory + 100 * position.incense }
  if position.ending() is not none { return -victory - 100 * position.incense }
  if threats.winning_move(position) is not none { return victory + 100 * (position.incense - 1) }
  if depth <= 0 and threats.looming_win(position) is none { return judge.score(position.board) }
  scores = choices.all(position).map(move => plain_minimax(position.following(move), depth - 1))
  (if position.turn == :monkey { scores.max() } else { scores.min() }) else panic("no moves")
}

test "pruning never changes a position's value" {
  for seed in 0..12 {
    position = scattered(seed, if seed % 2 == 0 { :heaven } else { :monkey })
    var search = Search {}
    expect search.value(position, 2, -unbounded, unbounded) == plain_minimax(position, 2)
  }
}

// A position from a random duel, in which Heaven has a real choice to make.
pub fn midgame(seed: Int) -> Position {
  var rng = random.new(seed), position = copy opening
  loop {
    options = choices.all(position)
    is_due = position.turn == :heaven and position.incense <= 18 - seed % 6
    if is_due and options.count(march => is_safe(position, march)) >= 5 { return position }
    position = if rng.choice(options) is some(move) { position.following(move) } else { opening }
  }
}

// Each safe march, with how far a commander who has this whim and seed misjudges it.
fn misjudged(position: Position, whim: Int, seed: Int) -> List<(Move, Int)> {
  var rng = random.new(seed)
  safe = choices.all(position).filter(march => is_safe(position, march))
  safe.map(march => (march, rng.between(0, whim)))
}

test "the march that's chosen is minimax's, for the same misjudgments" {
  set_time_limit(120s)
  (depth, positions) = each((1, 24), (2, 24), (3, 6))
  for seed in 0..positions {
    position = midgame(seed)
    values =
      Map.of(choices.all(position), it => (it, plain_minimax(position.following(it), depth - 1)))
    for whim in [0, 6, 20, 90] {
      best = misjudged(position, whim, seed).min_by(((march, error)) => values[march] + error)
      (expected, _) = best else panic("there are safe marches")
      expect choose(position, Skill { depth, whim }, seed)?.move == expected
    }
  }
}

// Whether the Monkey King can force a score of `target` or more. Plain minimax is too slow four
// moves deep, but this can stop at the first move that settles the question.
fn can_force_a_score(position: Position, depth: Int, target: Int) -> Bool {
  if depth <= 0 or position.ending() is not none or threats.winning_move(position) is not none {
    return plain_minimax(position, 0) >= target
  }

  if position.turn == :monkey {
    choices.all(position)
      .any(move => can_force_a_score(position.following(move), depth - 1, target))
  } else {
    choices
      .all(position)
      .all(move => can_force_a_score(position.following(move), depth - 1, target))
  }
}

test "four moves deep, the chosen march has its true value, and no other is better" {
  set_time_limit(120s)
  seed = each(0..4)
  position = midgame(seed)
  chosen = choose(position, Skill { depth: 4, whim: 6 }, seed)?.move else panic("there are marches")
  var search = Search {}
  next = position.following(chosen)
  value = search.value(next, 3, -unbounded, unbounded)
  expect can_force_a_score(next, 3, value) and not can_force_a_score(next, 3, value + 1)

  errors = Map.of(misjudged(position, 6, seed), it => it)
  for march, error in errors {
    expect can_force_a_score(position.following(march), 3, value + errors[chosen] - error)
  }
}

test "a search between two bounds gives the true value, or else the bound that it passes" {
  depth = each(1, 2)
  for seed in 0..12 {
    position = Position { ..midgame(seed), turn: if seed % 2 == 0 { :heaven } else { :monkey } }
    truth = plain_minimax(position, depth)
    for (below, above) in [(-9, -1), (-9, 0), (-1, 1), (0, 9), (1, 9)] {
      var search = Search {}
      (floor, ceiling) = (truth + below, truth + above)
      found = search.value(position, depth, floor, ceiling)
      expect found.clamp(floor, ceiling) == truth.clamp(floor, ceiling)
    }
  }
}

test "one move deep, Heaven weighs one position for each march, however many are fatal" {
  var kinds = Set<(Bool, Bool)>()
  for seed in 0..100 {
    verdict = choose(scattered(seed, :heaven), Skill { depth: 1, whim: 90 }, seed) else continue
    expect verdict.positions == verdict.marches
    kinds.add((verdict.fatal == 0, verdict.fatal == verdict.marches))
  }

  expect kinds.size == 3
}
