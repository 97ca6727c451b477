import random
import ../rules/choices
import ../rules/forcing { can_force_a_win }
import ../rules/picture
import ../rules/position { Ending, opening }
import ../rules/samples { move_of, ring_position }

// A side with no level moves at random.
fn play_out(king: Level?, commander: Level?, seed: Int) -> Ending {
  var rng = random.new(seed), position = copy opening
  loop {
    if position.ending() is some(ending) { return ending }
    level = if position.turn == :monkey { king } else { commander }
    move = if level is some(known) {
      think(position, known, rng.below(1000))?.move()
    } else {
      rng.choice(choices.all(position))
    }

    position = position.following(move else panic("there's no move"))
  }
}

test "the easiest player of each side beats random moves" {
  seed = each(0..4)
  expect play_out(:easy, none, seed) == :peaches_taken
  expect play_out(none, :easy, seed).winner() == :heaven
}

test "each side thinks with its own search" {
  expect think(opening, :easy, 1) is some(:of_monkey(_))
  expect think(Position { ..opening, turn: :heaven }, :easy, 1) is some(:of_heaven(_))
}

test "each level searches with its own depth, whim and number of daydreams" {
  set_time_limit(120s)
  (level, depth, whim, daydreams) =
    each((Level.easy, 1, 90, 12), (Level.fair, 2, 20, 200), (Level.hard, 4, 6, 3000))
  for seed in 0..3 {
    position = heaven.midgame(seed)
    expected = heaven.choose(position, heaven.Skill { depth, whim }, seed)
    expect think(position, level, seed) is some(:of_heaven(verdict)) and verdict == expected
  }

  expect think(opening, level, 1) is some(:of_monkey(dreamed)) and dreamed.daydreams == daydreams
}

// Of the 36 marches that stop a win at once, just one stops a win in two.
const two_from_the_feast = picture.read("""
        . . . . .
       . . . . . .
      . . G G G . .
     . . G . . G . .
    . G . . 2 . . . .
     . . G 3 1 G . G
      . G G . . . .
       . 4 . . . .
        . . . . G
    """)

// Of the 35 marches that stop a win in two, just one stops a win in three.
const three_from_the_feast = picture.read("""
        . . . . .
       . . . . . .
      . G . G G G .
     . G . . . G . .
    . G . . . . . . .
     1 . G 3 2 G 1 .
      . . G G . G .
       . . 2 3 . .
        . . . . .
    """)

test "each commander sees a win coming one move sooner than the one below him" {
  set_time_limit(120s)
  (board, count, stronger, weaker) = each(
    (two_from_the_feast, 2, Level.fair, Level.easy),
    (three_from_the_feast, 3, Level.hard, Level.fair),
  )
  position = Position { board, turn: :heaven, incense: 10 }
  for level in [stronger, weaker] {
    march = think(position, level, 1)?.move() else panic("there are marches")
    hurried = Position { ..position.following(march), incense: count }
    expect can_force_a_win(hurried, :monkey) == (level == weaker)
  }
}

test "Heaven makes the capture that wins, and doesn't put it off for a move" {
  position = ring_position("i1=7 i3=5", turn: :heaven)
  for seed in 0..4 {
    expect think(position, :hard, seed)?.move() == move_of(:march, "g3", "h2")
  }
}
