import ../rules/position { opening }
import ../rules/samples { move_of }

fn three_moves_in() -> Duel {
  var duel = Duel(opening)
  expect duel.play(move_of(:leap, "i3", "h3"))
  expect duel.play(move_of(:split(3), "h3", "f5"))
  expect duel.play(move_of(:march, "g3", "h2"))
  duel
}

test "a move that isn't allowed changes nothing" {
  var duel = three_moves_in()
  expect not duel.play(move_of(:march, "h2", "g3"))
  expect duel == three_moves_in()
}

test "taking back goes to just before the seat's own last move" {
  (seat, left) = each((Seat.monkey, 1), (Seat.heaven, 2), (Seat.both, 2), (Seat.neither, 3))
  var duel = three_moves_in(), replayed = Duel(opening)
  for turn in duel.turns[..left] { expect replayed.play(turn.move) }
  duel.take_back(seat)
  expect duel.turns == replayed.turns and duel.position == replayed.position
  expect duel.undone == three_moves_in().turns[left..]
}

test "redoing puts back one of the seat's own moves at a time, with its answers" {
  (seat, counts) = each((Seat.monkey, "1 3 3"), (Seat.heaven, "3 3 3"), (Seat.both, "1 2 3"))
  var duel = three_moves_in(), seen = List<Text>()
  for _ in 0..3 { duel.take_back(seat) }
  for _ in 0..3 {
    duel.redo(seat)
    seen.push("{duel.turns.size}")
  }

  expect seen.join(" ") == counts and duel == three_moves_in()
}
