import ./choices { scattered }
import ./hex { names }
import ./samples { move_of, ring_position }

test "three small doubles that could gather into eight are a threat" {
  position = ring_position("e4=3 e5=2 e6=3")
  expect winning_move(position) == move_of(:gather, "e5", "e5")
}

test "doubles that add up to seven, or hide each other, are harmless" {
  expect winning_move(ring_position("e4=3 e5=1 e6=3 i3=5")) is none
  hidden = ring_position("e1=7 e3=1 e5=1 a1=G")
  expect winning_move(hidden) is none
}

test "one hair in the garden is a threat if a far body can see it through a gap" {
  expect winning_move(ring_position("e1=11 e6=1")) is none
  open = ring_position("e1=11 e6=1 e3=. d2=G", turn: :heaven)
  expect winning_move(open) is none
  expect looming_win(open) == move_of(:merge, "e1", "e6")
}

test "the quick check agrees with playing out every move" {
  var threats = 0
  for seed in 0..400 {
    position = scattered(seed, :monkey)
    can_win = choices.all(position).any(move => takes_peaches(position, move))
    expect (winning_move(position) is not none) == can_win
    if can_win { threats += 1 }
  }

  expect 50 < threats < 350
}

test "a body is exposed if one march would close its last side" {
  // The guard at e3 can corner e1, and the one at i4 can get behind h3.
  position = ring_position("e1=2 h3=4 e5=1 a3=5 c3=. i4=G")
  expect names(exposed(position)) == "e1 h3"
  expect exposed(Position { ..position, incense: 1 }).is_empty()
}
