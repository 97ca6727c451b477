pub fn at(cell_name: Str) -> Cell {
  cells.first_where(cell => name(cell) == cell_name) else panic("no such cell")
}

pub fn names(listed: [Cell]) -> Text { listed.map(cell => name(cell)).join(" ") }

expect names([0, 4, 5, 30, 60]) == "a1 a5 b1 e5 i5"
expect names(garden) == "d4 d5 e4 e5 e6 f4 f5"
expect names(ray(at("i3"), 5)) == "h4 g5 f6 e7 d7 c7"
expect neighbor(at("i3"), 1) is none
expect distance(at("a1"), at("i5")) == 8

test "a cell lies in a direction just when it's on that ray" {
  for from in cells {
    for direction in 0..6 {
      for to in cells {
        expect (direction_to(from, to) == direction) == ray(from, direction).has(to)
      }
    }
  }
}

test "each cell of a ray is one further away" (from: Cell, direction: Direction) {
  for i, to in ray(from, direction) { expect distance(from, to) == i + 1 }
}
