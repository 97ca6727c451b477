import ./hex { at, names }
import ./picture

const crowded = picture.read("""
      1 G . . .
     . . . G . .
    . . . . 2 . .
   . G . . . G . .
  1 G . . . . G . .
   . . 3 . . . 1 G
    . . . . . G .
     G . . G . .
      G 2 . 1 G
  """)

test "strength that isn't in a picture counts as captured" {
  expect crowded.captured == 1
  expect names(crowded.bodies()) == "a1 c5 e1 f3 f7 i2 i4"
}

test "a board needs 61 cells, twelve guards and no more than twelve strength" {
  expect Board.of([]) is none
  var pieces = copy crowded.pieces
  pieces[at("e5")] = :body(1)
  expect Board.of(pieces) is not none
  pieces[at("e5")] = each(Piece.body(2), Piece.guard)
  expect Board.of(pieces) is none
}

test "two opposite guards, three in a triangle, or fewer with the edge surround a body" {
  expect names(crowded.bodies().filter(cell => crowded.is_surrounded(cell))) == "c5 e1 f7 i4"
}

test "a guard closes his own side and the two next to it" {
  sides = hex.directions
  expect sides.filter(side => crowded.is_closed(at("e3"), side)) == [2, 3, 4, 5]
  expect sides.filter(side => crowded.is_closed(at("d5"), side)) == [0, 1, 5]
}

test "surrounded bodies are captured with all their strength" {
  var board = copy crowded
  board.capture_surrounded()
  expect names(board.bodies()) == "a1 f3 i2"
  expect board.captured == 6
}

test "a body sees along a line as far as the first piece" {
  expect names(crowded.in_sight(at("f4"))) == "f7 f3 c5"
  expect names(crowded.in_sight(at("i1"))) == "i2 c5"
  expect names(crowded.in_sight(at("g4"))) == "i2"
  expect names(crowded.in_sight(at("e3"))) == "f3"
}
