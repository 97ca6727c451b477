import ../rules/samples { move_of, ring_position }
import ../search/heaven
import ../search/monkey

test "each of the Monkey King's moves is told with its strengths" {
  board = ring_position("h1=1 h3=2 h6=5 g2=4").board
  expect describe(board, move_of(:leap, "h3", "f5")) == "2 leaps from h3 to f5"
  expect describe(board, move_of(:leap, "h6", "h5")) == "5 steps from h6 to h5"
  expect describe(board, move_of(:split(3), "h6", "h4")) == "5 at h6 splits off 3 to h4"
  expect describe(board, move_of(:merge, "h6", "h3")) == "5 at h6 merges into h3, making 7"
  expect describe(board, move_of(:gather, "h3", "h3")) == "2 at h3 gathers 2 doubles, making 8"
  expect describe(board, move_of(:push, "g2", "g3")) == "4 at g2 pushes into g3"
}

test "one march can capture two bodies" {
  before = ring_position("h3=1 h4=2 a3=9 c3=. i4=G", turn: :heaven)
  told = retell(Turn { before, move: move_of(:march, "i4", "i3") })
  expect told == "A guard marches from i4 to i3. Heaven captures 1 at h3 and 2 at h4!"
}

test "each search reports its own figures" {
  move = move_of(:march, "c3", "b2")
  expect explain(:of_heaven(heaven.Verdict { move, marches: 30, fatal: 2, positions: 4500 }))
    == "He weighed 4,500 positions, line by line. Of his 30 marches, 2 would have let the doubles win next turn."
  expect explain(:of_monkey(monkey.Verdict { move, choices: 54, daydreams: 12, hope: 0.7 }))
    == "He daydreamed 12 futures to choose among 54 moves. He likes his chances."
}
