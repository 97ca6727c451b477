import ../rules/choices
import ../rules/samples { move_of, ring_with }
import ../rules/start { Odds }

test "a saved duel stops at its first bad move, even if later ones would be allowed" {
  step = choices.all(opening)[0]
  restored = Saved { moves: [Move { ..step, kind: :push }, step] }.restore()
  expect restored == Session(Setup {})
}

test "what's saved to be redone stops at its first bad move, and has to begin with a person's" {
  (step, split) = (move_of(:leap, "i3", "h3"), move_of(:split(3), "h3", "f5"))
  (march, bad) = (move_of(:march, "c3", "b2"), move_of(:leap, "h3", "e5"))
  cases: List<(Saved, Int)> = [
    (Saved { moves: [step], undone: [split, march] }, 2),
    (Saved { moves: [step], undone: [split, bad, march] }, 1),
    (Saved { moves: [step], undone: [bad, split] }, 0),
    (Saved { moves: [step, bad], undone: [split] }, 0),
    (Saved { moves: [step, split], undone: [march] }, 0),
    (Saved { setup: Setup { seat: :both }, moves: [step, split], undone: [march] }, 1),
    (Saved { setup: Setup { seat: :neither }, undone: [step] }, 0),
  ]
  for (saved, kept) in cases {
    expect saved.restore().to_saved().undone == saved.undone[..kept]
  }
}

test "a saved start that's refused gives The Ring, without even the moves that The Ring allows" {
  pieces = ring_with(
    each("i3=12 c3=.", "i3=12 c3=. e5=G", "i3=12 a1=1", "i3=7", "c3=. b2=G a1=1 i3=8", "i3=4 e5=8")
  )
  start = Start { formation: :arranged(pieces), odds: Odds { incense: 5 } }
  (setup, step) = (Setup { seat: :both, level: :fair }, move_of(:leap, "i3", "h3"))
  expect Session.of(setup, start) is none
  expect Saved { setup, start, moves: [step] }.restore() == Session(setup)
  expect Saved { setup, start, undone: [step] }.restore() == Session(setup)
}
