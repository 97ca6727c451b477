import ./choices { scattered }
import ./hex { names }
import ./position { arranged, move_of }

test "three small doubles that could gather into eight are a threat" {
  position = arranged([("e4", 3), ("e5", 2), ("e6", 3)])
  expect winning_move(position) == move_of(:gather, "e5", "e5")
}

test "doubles that add up to seven, or hide each other, are harmless" {
  expect winning_move(arranged([("e4", 3), ("e5", 1), ("e6", 3), ("i3", 5)])) is none
  hidden = arranged([("e1", 7), ("e3", 1), ("e5", 1)], marched: [("e3", "a1")])
  expect winning_move(hidden) is none
}

test "one hair in the garden is a threat if a far body can see it through a gap" {
  bodies = [("e1", 11), ("e6", 1)]
  expect winning_move(arranged(bodies)) is none
  open = arranged(bodies, marched: [("e3", "d2")], turn: :heaven)
  expect winning_move(open) is none
  expect looming_win(open) == move_of(:merge, "e1", "e6")
}

test "the quick check agrees with playing out every move" {
  var threats = 0
  for seed in 0..400 {
    position = scattered(seed, :monkey)
    can_win = choices.all(position).any(move => takes_peaches(position, move))
    expect (winning_move(position) is not none) == can_win
    if can_win { threats += 1 }
  }

  expect 50 < threats < 350
}

test "a body is exposed if one march would close its last side" {
  // The guard at e3 can corner e1, and the one at i4 can get behind h3.
  position = arranged([("e1", 2), ("h3", 4), ("e5", 1), ("a3", 5)], marched: [("c3", "i4")])
  expect names(exposed(position)) == "e1 h3"
  expect exposed(Position { ..position, incense: 1 }).is_empty()
}
