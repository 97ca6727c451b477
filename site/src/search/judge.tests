// Both searches and their models share the judge, so these figures are worked out by hand.
import ../rules/hex { at }
import ../rules/position { opening }
import ../rules/samples { ring_position }

test "the opening scores the distant king against the straying guards" {
  // The twelve guards are 48 cells from him in all, and each is one ring from the garden.
  expect score(opening.board) == 12 * -15 + 2 * (48 + 12)
  expect score(ring_position("i3=10").board) == 10 * -15 + 2 * (48 + 12) - 2 * 70
}

test "a garden cell counts the doubles that could gather there, up to the goal" {
  board = ring_position("e5=1 e1=4 a3=7 e3=. d2=G").board
  expect ["e5", "e4", "d4"].map(cell => foothold(board, at(cell))) == [50 + 14 * 5, 5 * 5, 5 * 1]

  plenty = ring_position("e5=1 e1=11 e3=. d2=G").board
  expect foothold(plenty, at("e5")) == 50 + 14 * 8
}

test "a body is worth more near the garden, and less once three sides are closed" {
  board = ring_position("e5=2 h2=7 h6=3").board
  expect standing(board, at("e5")) == 2 * 12
  expect standing(board, at("h2")) == 7 * -10 - 3 * (2 + 5)
  expect standing(board, at("h6")) == 3 * -15
}
