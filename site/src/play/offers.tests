import ../rules/choices { scattered }
import ../rules/hex { at }
import ../rules/position { opening }
import ../rules/samples { move_of, ring_position }

fn amounts(position: Position, from: Str, portion: Int?) -> Text {
  for_piece(position, at(from), portion).map(it => "{hex.name(it.move.to)}={it.strength}").join(" ")
}

fn outlook(position: Position, from: Str, to: Str) -> Outlook? {
  for_piece(position, at(from), none).first_where(offer => offer.move.to == at(to))?.outlook
}

test "each cell is offered the most that can reach it, or else just the portion" {
  expect amounts(opening, "i3", none) == "h3=12 h4=12 i1=3 i2=12 i4=12 i5=3"
  expect amounts(opening, "i3", 2) == "h3=2 h4=2 i1=2 i2=2 i4=2 i5=2"
  expect amounts(opening, "i3", 5) == "h3=5 h4=5 i2=5 i4=5"
}

test "a piece is offered nothing out of turn" { expect amounts(opening, "g3", none) == "" }

test "the Monkey King's offers say what would come of them" {
  position = ring_position("h3=11 f5=1 g4=. a1=G")
  expect outlook(position, "h3", "f5") == :winning
  expect outlook(position, "h3", "g4") == :doomed
  expect outlook(position, "h3", "i3") == :quiet
  expect outlook(ring_position("h2=12"), "h2", "i1") == :exposed
}

test "nothing is exposed while Heaven sleeps" { expect outlook(opening, "i3", "i1") == :quiet }

test "a guard's offers say what would come of them" {
  position = ring_position("e2=7 e5=1 i1=4", turn: :heaven)
  expect outlook(position, "e3", "d2") == :fatal
  expect outlook(position, "g3", "h2") == :capturing
  expect outlook(position, "g3", "g2") == :quiet
}

test "every move that's allowed is on offer, once the right portion is chosen" {
  for seed in 0..16 {
    position = scattered(seed, if seed % 4 == 0 { :heaven } else { :monkey })
    for move in choices.all(position) {
      portion: Int? = if move.kind is :split(part) { part } else { none }
      expect for_piece(position, move.from, portion).any(offer => offer.move == move)
    }
  }
}

test "a move is marked if it lets a guard in behind another body" {
  position = ring_position("h4=1 i3=11 g4=. h3=G c3=. i2=G")
  expect threats.exposed(position) == [at("h4")]
  left = position.following(move_of(:leap, "h4", "e4"))
  expect left.following(move_of(:march, "g5", "h4")).ending() == :monkey_subdued
  expect outlook(position, "h4", "e4") == :exposed
}

test "a body that's marked already doesn't put a mark on every other move" {
  position = ring_position("i1=3 a3=9")
  expect threats.exposed(position) == [at("i1")] and outlook(position, "a3", "a2") == :quiet
}
