import ../rules/choices { scattered }
import ../rules/position { arranged, move_of }

test "he takes a win that's there" {
  position = arranged([("e4", 3), ("e5", 2), ("e6", 3)])
  expect choose(position, 1, 7)?.move == move_of(:gather, "e5", "e5")
}

test "he finds a win in two that Heaven can't stop" {
  position = arranged([("e4", 3), ("e5", 2), ("e8", 7)])
  verdict = choose(position, 200, each(1, 2, 3)) else panic("there are moves")
  expect verdict.hope == 1.0
  next = position.following(verdict.move)
  expect choices.all(next).all(march => threats.winning_move(next.following(march)) is not none)
}

test "he gets out of a trap that would cost him the duel" {
  position = arranged([("h3", 12)], marched: [("c3", "i4")])
  verdict = choose(position, 200, each(1, 2, 3)) else panic("there are moves")
  next = position.following(verdict.move)
  expect next.ending() is none
  expect choices.all(next).all(march => next.following(march).ending() is none)
}

test "he has a move that's allowed whenever the duel isn't over" {
  for seed in 0..40 {
    position = scattered(seed, :monkey)
    is_allowed = choose(position, 5, seed) is some(verdict) and position.allows(verdict.move)
    expect is_allowed == (position.ending() is none)
  }
}

test "with one hopeless move left, he still makes for the garden" {
  position = Position { ..arranged([("h3", 12)]), incense: 1 }
  expect choose(position, 50, 1)?.move == move_of(:split(3), "h3", "f5")
}
