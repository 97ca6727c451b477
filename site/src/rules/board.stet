// What stands where. Only the functions here can change a Board, so its claims hold everywhere.
import json { Json }
import ./hex { Cell, Direction }

pub const total_strength = 12
pub const guard_count = 12

// No double has less than one whole unit.
pub type Strength = Int where 1 <= it <= total_strength
pub type Piece = empty | guard | body(Strength)
Piece is Json

pub fn strength_of(piece: Piece) -> Int {
  if piece is :body(strength) { strength } else { 0 }
}

pub type Board { pub readonly pieces: List<Piece>, pub readonly captured: Int }
  claim @pieces.size == hex.cell_count
  // Strength on the board plus strength captured always equals the starting total.
  claim @captured >= 0 and @pieces.sum(strength_of) + @captured == total_strength
  claim @pieces.count(piece => piece is :guard) == guard_count
  claim every cell in hex.garden { @pieces[cell] is not :guard }

// Whatever strength isn't among the pieces counts as captured. This is none for pieces that no game
// could have.
pub fn Board.of(take pieces: List<Piece>) -> Board? {
  if pieces.size != hex.cell_count { return none }
  if hex.garden.any(cell => pieces[cell] is :guard) { return none }
  standing = pieces.sum(strength_of)
  guards = pieces.count(piece => piece is :guard)
  if standing > total_strength or guards != guard_count { return none }
  Board { pieces, captured: total_strength - standing }
}

pub fn Board.strength(self, cell: Cell) -> Int { strength_of(@pieces[cell]) }
pub fn Board.is_empty(self, cell: Cell) -> Bool { @pieces[cell] is :empty }
pub fn Board.has_guard(self, cell: Cell) -> Bool { @pieces[cell] is :guard }
pub fn Board.has_body(self, cell: Cell) -> Bool { @pieces[cell] is :body(_) }

pub fn Board.guards(self) -> List<Cell> {
  claim every cell: Cell { result.has(cell) == @has_guard(cell) }

  hex.cells.filter(cell => @has_guard(cell))
}

pub fn Board.bodies(self) -> List<Cell> {
  claim every cell: Cell { result.has(cell) == @has_body(cell) }
  claim result.size <= total_strength - @captured

  var found = List<Cell>()
  for cell in 0..hex.cell_count {
    invariant found.size <= @pieces[..cell].sum(strength_of)

    if @has_body(cell) { found.push(cell) }
  }

  found
}

// The body that can be seen from a cell in one direction, across nothing but empty cells.
pub fn Board.sighted(self, from: Cell, direction: Direction) -> Cell? {
  spec line = hex.ray(from, direction)
  claim if result is some(seen) { line.has(seen) and @has_body(seen) }
  claim every i, cell in line {
    (result == cell) == (@has_body(cell) and every nearer in 0..i { @is_empty(line[nearer]) })
  }

  proof hex.ray_runs_straight(from, direction)
  nearest = try hex.ray(from, direction).first_where(cell => not @is_empty(cell))
  if @has_body(nearest) { nearest } else { none }
}

pub fn Board.in_sight(self, from: Cell) -> List<Cell> {
  claim every cell: Cell {
    result.has(cell) == any direction: Direction { @sighted(from, direction) == cell }
  }

  claim every cell in result { cell != from and @has_body(cell) }
  claim every later in 0..result.size {
    every earlier in 0..later { result[earlier] != result[later] }
  }

  var seen = List<Cell>()
  for direction in 0..6 {
    invariant every cell in seen {
      hex.direction_to(from, cell) is some(way) and way < direction
    }

    proof hex.ray_runs_straight(from, direction)
    if @sighted(from, direction) is some(cell) { seen.push(cell) }
  }

  seen
}

pub fn Board.strength_in_sight(self, from: Cell) -> Int {
  @in_sight(from).sum(cell => @strength(cell))
}

// The edge of the board closes a side. So does a guard, whose halberd also closes the side to his
// left and the side to his right.
pub fn Board.is_closed(self, cell: Cell, side: Direction) -> Bool {
  beside = hex.neighbor(cell, side) else return true
  @has_guard(beside) or @is_guarded(cell, (side + 1) % 6) or @is_guarded(cell, (side + 5) % 6)
}

fn Board.is_guarded(self, cell: Cell, side: Direction) -> Bool {
  hex.neighbor(cell, side) is some(beside) and @has_guard(beside)
}

pub fn Board.closed_sides(self, cell: Cell) -> Int {
  hex.directions.count(side => @is_closed(cell, side))
}

pub fn Board.is_surrounded(self, cell: Cell) -> Bool {
  hex.directions.all(side => @is_closed(cell, side))
}

pub fn Board.is_caught(self, cell: Cell) -> Bool { @has_body(cell) and @is_surrounded(cell) }

// Moves some or all of a body's strength to an empty cell, or into another body.
pub fn Board.transfer(edit self, from: Cell, to: Cell, amount: Int) {
  require from != to and 1 <= amount <= @strength(from) and not @has_guard(to)
  claim never panics

  left = @strength(from) - amount
  joined = @strength(to) + amount
  @pieces[from] = if left == 0 { :empty } else { :body(left) }
  @pieces[to] = :body(joined)
}

pub fn Board.move_guard(edit self, from: Cell, to: Cell) {
  proved require @has_guard(from) and @is_empty(to) and not hex.is_garden(to)

  @pieces[from] = :empty
  @pieces[to] = :guard
}

pub spec fn Board.forfeit(self, cell: Cell) -> Int {
  if @is_surrounded(cell) { @strength(cell) } else { 0 }
}

pub fn Board.capture_surrounded(edit self) {
  // Every surrounded body goes, and nothing else changes.
  claim every cell: Cell {
    @pieces[cell] == if old @is_caught(cell) { Piece.empty } else { old @pieces[cell] }
  }

  claim @captured == old @captured + hex.cells.sum(cell => (old self).forfeit(cell))
  claim every cell: Cell { @is_surrounded(cell) == old @is_surrounded(cell) }
  claim never panics

  for cell in 0..hex.cell_count {
    invariant @captured == old @captured + hex.cells[..cell].sum(done => (old self).forfeit(done))

    prove hex.cells[cell] == cell
    if @is_caught(cell) {
      @captured += @strength(cell)
      @pieces[cell] = :empty
    }
  }
}
