import random
import ./hex { at, names }
import ./samples { ring_with, walled_in }

// A start that's often refused, for any of the reasons, and often isn't.
pub fn haphazard(seed: Int) -> Start {
  var rng = random.new(seed), pieces: Layout = List.filled(hex.cell_count, Piece.empty)
  posts = hex.cells.filter(cell => not hex.is_garden(cell) or rng.chance(0.05))
  for cell in rng.sample(posts, if rng.chance(0.1) { rng.between(11, 13) } else { 12 }) {
    pieces[cell] = :guard
  }

  var left = rng.between(7, 13)
  while left > 0 {
    cell = if rng.chance(0.3) { hex.garden[rng.below(7)] } else { hex.cells[rng.below(61)] }
    if pieces[cell] != :empty { continue }
    strength = rng.between(1, min(left, 12))
    pieces[cell] = :body(strength)
    left -= strength
  }

  odds = Odds { incense: rng.between(1, 20), opener: Opener.all[rng.below(3)] }
  Start { formation: :arranged(pieces), odds }
}

fn first_position(start: Start) -> Position { start.position() else panic("that was refused") }

expect Start {}.position() == opening

test "each standard formation has its own pieces and odds" {
  ring = "c3 c4 c5 d3 d6 e3 e7 f3 f6 g3 g4 g5"
  (i, guards, bodies, turn, is_asleep) = each(
    (0, ring, "i3=12", Side.monkey, true),
    (1, ring, "a3=6 i3=6", Side.heaven, false),
    (2, "b1 b6 c4 d3 d6 e2 e8 f3 f6 g4 h1 h6", "i3=12", Side.monkey, true),
  )
  first = first_position(standard[i])
  board = first.board
  expect names(board.guards()) == guards
  expect board.bodies().map(it => "{hex.name(it)}={board.strength(it)}").join(" ") == bodies
  expect (first.turn, first.is_heaven_asleep, first.incense) == (turn, is_asleep, 20)
}

test "the first reason that applies is the one that's given" {
  cases: List<(Text, Refusal?)> = [
    ("e5=G a1=1", :guard_in_garden),
    ("i3=12 c3=. d4=G", :guard_in_garden),
    ("c3=.", :guards(11)),
    ("i3=12 b2=G a1=1", :guards(13)),
    ("i3=12 c3=. b2=G a1=1", :strength(13)),
    ("c3=. b2=G a1=1 i3=6", :strength(7)),
    ("c3=. b2=G a1=1 e5=8", :surrounded(at("a1"))),
    ("i3=4 f5=8", :already_won),
    ("i3=1 e5=7", none),
    ("e4=6 e5=6", none),
  ]
  for (changes, expected) in cases { expect refusal(ring_with(changes)) == expected }
}

test "of several surrounded bodies, the first by letter and then number is named" {
  corners = "c3=. c5=. g3=. b2=G b5=G h2=G i3=8 i1=1 a5=1"
  expect refusal(ring_with("{corners} a1=1")) == :surrounded(at("a1"))
  expect refusal(ring_with(corners)) == :surrounded(at("a5"))
}

test "strength short of twelve starts as captured" {
  expect first_position(Start { formation: :arranged(ring_with("i3=7 a1=1")) }).board.captured == 4
}

test "if Heaven opens and no guard can march, the Monkey King moves once" {
  first =
    first_position(Start { formation: :arranged(walled_in()), odds: Odds { opener: :heaven } })
  expect (first.turn, first.is_heaven_asleep, first.incense) == (:monkey, false, 20)
}
