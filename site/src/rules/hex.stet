// The shape of the board, which is a hexagon of 61 cells with the peach garden in the middle seven.

part proofs/hex

pub const radius = 4
pub const cell_count = 61

// Cells are numbered in reading order.
pub type Cell = Int where 0 <= it < cell_count

// Directions go clockwise from east.
pub type Direction = Int where 0 <= it < 6

// Axial coordinates from the center, in which q grows to the east and r to the southeast.
pub data Point { q: Int, r: Int }

const steps = [(1, 0), (0, 1), (-1, 1), (-1, 0), (0, -1), (1, -1)]
const center: Cell = 30
const points = all_points()

// The searches ask for these millions of times, so they're worked out when the page is built.
const rays = List.filled_by(cell_count * 6, i => trace_ray(i / 6, i % 6))

pub const directions: List<Direction> = [0, 1, 2, 3, 4, 5]
pub const cells: List<Cell> = List.filled_by(cell_count, i => i)
pub const garden: List<Cell> = cells.filter(cell => ring(cell) <= 1)

fn all_points() -> List<Point> {
  var found = List<Point>()
  for r in -radius..=radius {
    for q in -radius..=radius {
      if (q + r).abs() <= radius { found.push(Point { q, r }) }
    }
  }

  found
}

fn trace_ray(from: Cell, direction: Direction) -> List<Cell> {
  (dq, dr) = steps[direction]
  var found = List<Cell>(), here = from
  loop {
    here = cell_at(Point { q: point(here).q + dq, r: point(here).r + dr }) else return found
    found.push(here)
  }
}

pub fn point(cell: Cell) -> read Point { points[cell] }

pub fn cell_at(place: Point) -> Cell? { Cell.of(try points.find(place)) }

// The cells in a straight line from `from` to the edge, nearest first and without `from` itself.
pub fn ray(from: Cell, direction: Direction) -> [Cell] { rays[from * 6 + direction] }

pub fn neighbor(cell: Cell, direction: Direction) -> Cell? { ray(cell, direction).first() }

// This is none unless the two are different cells on one straight line.
pub fn direction_to(from: Cell, to: Cell) -> Direction? {
  dq = point(to).q - point(from).q
  dr = point(to).r - point(from).r
  if from == to { return none }
  if dr == 0 {
    return if dq > 0 { 0 } else { 3 }
  }

  if dq == 0 {
    return if dr > 0 { 1 } else { 4 }
  }

  if dq == -dr {
    return if dr > 0 { 2 } else { 5 }
  }

  none
}

pub fn distance(from: Cell, to: Cell) -> Int {
  dq = point(to).q - point(from).q
  dr = point(to).r - point(from).r
  max(max(dq.abs(), dr.abs()), (dq + dr).abs())
}

// How far a cell is from the center.
pub fn ring(cell: Cell) -> Int {
  claim 0 <= result <= radius

  distance(center, cell)
}

pub fn is_garden(cell: Cell) -> Bool { garden.has(cell) }

// Rows are lettered from the top and their cells are numbered from the left, so the center is e5.
pub fn name(cell: Cell) -> Text {
  Point { q, r } = point(cell)
  "{Char("abcdefghi"[r + radius])}{q + radius + min(r, 0) + 1}"
}
