import random
import ../rules/choices
import ../rules/position { Ending, opening }

// A side with no level moves at random.
fn play_out(king: Level?, commander: Level?, seed: Int) -> Ending {
  var rng = random.new(seed), position = copy opening
  loop {
    if position.ending() is some(ending) { return ending }
    level = if position.turn == :monkey { king } else { commander }
    move = if level is some(known) {
      think(position, known, rng.below(1000))?.move()
    } else {
      rng.choice(choices.all(position))
    }

    position = position.following(move else panic("there's no move"))
  }
}

test "the easiest player of each side beats random moves" {
  seed = each(0..4)
  expect play_out(:easy, none, seed) == :peaches_taken
  expect play_out(none, :easy, seed).winner() == :heaven
}

test "each side thinks with its own search" {
  expect think(opening, :easy, 1) is some(:of_monkey(_))
  expect think(Position { ..opening, turn: :heaven }, :easy, 1) is some(:of_heaven(_))
}
