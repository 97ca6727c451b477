import ../rules/choices
import ../rules/forcing { can_force_a_win }
import ../search/rival
import ./words

fn solutions(trial: Trial) -> List<Text> {
  start = trial.start()
  winners = choices.all(start).filter(move => can_force_a_win(start.following(move), start.turn))
  winners.map(move => words.describe(start.board, move))
}

test "each trial can be won, and only by what it teaches" {
  set_time_limit(120s)
  expect solutions(:eyes) == ["7 at e9 merges into e5, making 8"]
  expect solutions(:shake) == ["2 at e5 gathers 3 doubles, making 8"]
  expect solutions(:cloud) == ["1 leaps from h5 to f5", "1 leaps from h5 to e5"]
  expect solutions(:pluck) == ["7 at h2 splits off 3 to f4"]
  expect solutions(:gate)
    == ["c4 to c5", "c6 to c5", "c6 to b5", "d6 to c5"].map(way => "A guard marches from {way}")
  expect solutions(:nets) == ["A guard marches from h2 to g3"]
  expect solutions(:staff) == ["6 at h1 pushes into g2"]
  expect solutions(:feast) == ["A guard marches from f6 to g6"]
}

test "no trial starts with a body already surrounded" {
  board = each(Trial.all).start().board
  expect not board.bodies().any(cell => board.is_surrounded(cell))
}

test "the search that gives hints finds a solution to each trial" {
  set_time_limit(120s)
  start = each(Trial.all).start()
  for seed in 0..3 {
    hint = rival.think(start, :hard, seed)?.move() else panic("a trial isn't over at its start")
    expect can_force_a_win(start.following(hint), start.turn)
  }
}

test "following every hint wins each trial against the computer's defense" {
  set_time_limit(120s)
  start = each(Trial.all).start()
  for seed in 0..3 {
    var position = copy start
    while rival.think(position, :hard, seed) is some(verdict) {
      position = position.following(verdict.move())
    }

    expect position.ending()?.winner() == start.turn
  }
}
