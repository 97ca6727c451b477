import ./hex { at, names }
import ./moves { Kind }
import ./samples { move_of, ring_position }

fn played(position: Position, kind: Kind, from: Str, to: Str) -> Position {
  position.after(move_of(kind, from, to)) else panic("that move was refused")
}

fn bodies(position: Position) -> Text {
  position.board.bodies().map(cell => "{hex.name(cell)}={position.board.strength(cell)}").join(" ")
}

fn targets(position: Position, kind: Kind, from: Str) -> Text {
  names(hex.cells.filter(to => position.allows(Move { kind, from: at(from), to })))
}

test "lighter bodies leap farther, in straight lines and over guards" {
  expect targets(ring_position("i1=1 a3=8"), :leap, "i1") == "f1 f4 g1 h1 h2 i2 i3 i4"
  expect targets(ring_position("i1={each(2, 3)} a3=8"), :leap, "i1") == "g1 h1 h2 i2 i3"
  expect targets(ring_position("i1={each(4, 8)} a3=4"), :leap, "i1") == "h1 h2 i2"
}

test "a split throws the new double as far as it could leap, and leaves the rest" {
  expect targets(opening, :split(1), "i3") == "h3 h4 i1 i2 i4 i5"
  expect targets(opening, :split(4), "i3") == "h3 h4 i2 i4"
  expect bodies(played(opening, :split(3), "i3", "i5")) == "i3=9 i5=3"
}

test "a split has to leave at least one behind" {
  expect targets(opening, :split(12), "i3") == ""
  expect targets(ring_position("h3=1 h5=11"), :split(1), "h3") == ""
}

test "doubles merge at any distance, unless something stands between them" {
  position = ring_position("h1=2 h5=3 h6=1 b1=4 d5=2")
  expect targets(position, :merge, "h1") == "h5"
  expect targets(position, :merge, "h5") == "h1 h6"
  expect bodies(played(position, :merge, "h1", "h5")) == "b1=4 d5=2 h5=5 h6=1"
}

test "a gathering brings in the nearest double on each line" {
  position = ring_position("h1=1 h2=2 h4=3 h6=1 i3=4")
  expect bodies(played(position, :gather, "h4", "h4")) == "h1=1 h4=10"
  expect targets(position, :gather, "h1") == ""
}

test "pushing takes four strength for each guard in the row" {
  expect targets(ring_position("g2=3 a3=9 g4=. a1=G"), :push, "g2") == ""
  expect targets(ring_position("g2=4 a3=8 g4=. a1=G"), :push, "g2") == "g3"
  expect targets(ring_position("g2=11"), :push, "g2") == ""

  pushed = played(ring_position("g2=12"), :push, "g2", "g3")
  expect bodies(pushed) == "g3=12"
  expect names(pushed.board.guards()) == "c3 c4 c5 d3 d6 e3 e7 f3 f6 g4 g5 g6"
}

test "a guard can't be pushed into the garden, off the board or onto a body" {
  expect targets(ring_position("h2=12"), :push, "h2") == ""
  expect targets(ring_position("h2=12 g3=. i1=G"), :push, "h2") == ""
  expect targets(ring_position("g2=11 g4=1 a1=G"), :push, "g2") == ""
}

test "a guard marches one cell, and never into the garden" {
  expect targets(ring_position("h3=12", turn: :heaven), :march, "g4") == "h4"
}

test "the Monkey King moves twice at first, and then the sides take turns" {
  first = played(opening, :leap, "i3", "h3")
  second = played(first, :leap, "h3", "h2")
  third = played(second, :march, "c3", "b2")
  expect [first, second, third].map(it => it.turn) == [:monkey, :heaven, :monkey]
  expect [first, second, third].map(it => it.incense) == [19, 18, 18]
  expect targets(first, :march, "c3") == "" and targets(second, :leap, "h2") == ""
}

test "Heaven loses its turn if no guard can march" {
  board = picture.read("""
        G G G G G
       G G G G G G
      G 1 1 1 1 1 1
     1 1 . . . . . .
    . . . . . . . . .
     . . . . . . . .
      . . . . . . .
       . . . . . .
        . . 4 . .
    """)
  expect played(Position { board, turn: :monkey, incense: 5 }, :leap, "i3", "i2").turn == :monkey
}

test "Heaven wins by capturing five strength, and not by four" {
  lost = each(4, 5)
  position = ring_position("h3={lost} a3={12 - lost} c3=. i4=G", turn: :heaven)
  captured = played(position, :march, "i4", "i3")
  expect captured.board.captured == lost
  expect captured.ending() == if lost == 5 { some(Ending.monkey_subdued) } else { none }
}

test "a body that lands where it's surrounded is captured at once" {
  position = ring_position("h3=12 g4=. a1=G")
  expect bodies(played(position, :split(2), "h3", "g4")) == "h3=10"
}

test "it takes eight strength in one body, in the garden, to win" {
  expect ring_position("e4=4 e5=7").ending() is none
  expect ring_position("h3=8").ending() is none
  expect ring_position("e4=8").ending() == :peaches_taken
}

test "the last move of the incense can still win, and nothing moves afterward" {
  position = Position { ..ring_position("e4=4 e5=4"), incense: 1 }
  expect played(position, :merge, "e4", "e5").ending() == :peaches_taken

  too_slow = played(position, :leap, "e5", "e6")
  expect too_slow.ending() == :incense_burned
  expect targets(too_slow, :march, "c3") == ""
}
