import ../rules/choices { scattered }
import ../rules/hex { at }
import ../rules/position { arranged, move_of }

const hopeless = Skill { depth: 1, whim: 15_000 }

test "even a hopeless commander blocks the line along which two doubles would merge" (seed: u16) {
  position = arranged([("e2", 7), ("e6", 1), ("a3", 4)], marched: [("e3", "i5")], turn: :heaven)
  verdict = choose(position, hopeless, seed) else panic("there are marches")
  expect verdict.move.to == at("e3")
  expect verdict.marches - verdict.fatal == 2
}

test "Heaven still marches when nothing can save it" {
  position = arranged([("e4", 3), ("e5", 2), ("e6", 3)], turn: :heaven)
  verdict = choose(position, hopeless, 1) else panic("there are marches")
  expect position.allows(verdict.move)
  expect (verdict.marches, verdict.fatal) == (30, 30)
}

test "Heaven springs a trap that's ready" {
  position = arranged([("h3", 4), ("a3", 8)], marched: [("c3", "i4")], turn: :heaven)
  skill = Skill { depth: each(1, 2), whim: 10 }
  expect choose(position, skill, 1)?.move == move_of(:march, "i4", "i3")
}

test "there's no march once the duel is over" {
  expect choose(arranged([("e5", 8)], turn: :heaven), hopeless, 1) is none
}

fn plain_minimax(position: Position, depth: Int) -> Int {
  if position.ending() == :peaches_taken { return victory + position.incense }
  if position.ending() is not none { return -victory - position.incense }
  if threats.winning_move(position) is not none { return victory + position.incense - 1 }
  if depth <= 0 and threats.looming_win(position) is none { return judge.score(position.board) }
  scores = choices.all(position).map(move => plain_minimax(position.following(move), depth - 1))
  (if position.turn == :monkey { scores.max() } else { scores.min() }) else panic("no moves")
}

test "pruning never changes a position's value" {
  for seed in 0..12 {
    position = scattered(seed, if seed % 2 == 0 { :heaven } else { :monkey })
    var search = Search {}
    expect search.value(position, 2, -unbounded, unbounded) == plain_minimax(position, 2)
  }
}
