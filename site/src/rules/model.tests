// The rules as README.md tells them, written a second time. This has its own geometry and its own
// numbers, and calls none of the rules, so that a slip in them isn't repeated here.
import random
import ./board { Board, Piece }
import ./choices { imaginable, scattered }
import ./hex
import ./moves { Move }
import ./position { Ending, Position, Side, opening }
import ./samples { walled_in }
import ./start { Odds, Refusal, Start, haphazard, standard }

// Neighbors in a row are 2 apart in x, and those in the next row are 1 to either side.
data Spot { x: Int, y: Int }
data Model { pieces: List<Piece>, captured: Int, turn: Side, incense: Int, is_asleep: Bool }

const clockwise = [(2, 0), (1, 1), (-1, 1), (-2, 0), (-1, -1), (1, -1)]
const spots = all_spots()
const lines = spots.map(spot => clockwise.map(step => line_from(spot, step)))

fn all_spots() -> List<Spot> {
  var found = List<Spot>()
  for row, width in [5, 6, 7, 8, 9, 8, 7, 6, 5] {
    for column in 0..width { found.push(Spot { x: 2 * column - width + 1, y: row - 4 }) }
  }

  found
}

fn line_from(spot: Spot, step: (Int, Int)) -> List<Int> {
  ahead =
    List.filled_by(9, i => Spot { x: spot.x + (i + 1) * step.0, y: spot.y + (i + 1) * step.1 })
  ahead.filter_map(it => spots.find(it))
}

fn is_garden(cell: Int) -> Bool { spots[cell].x.abs() <= 2 and spots[cell].y.abs() <= 1 }

fn model_of(position: Position) -> Model {
  Position { board, turn, incense, is_heaven_asleep } = position
  Model {
    pieces: board.pieces,
    captured: board.captured,
    turn,
    incense,
    is_asleep: is_heaven_asleep,
  }
}

fn Model.strength(self, cell: Int) -> Int {
  if @pieces[cell] is :body(strength) { strength } else { 0 }
}

fn Model.ending(self) -> Ending? {
  for cell in 0..61 {
    if @strength(cell) >= 8 and is_garden(cell) { return :peaches_taken }
  }

  if @captured >= 5 { return :monkey_subdued }
  if @incense == 0 { :incense_burned } else { none }
}

fn Model.seen_from(self, cell: Int) -> List<Int> {
  nearest = lines[cell].filter_map(line => line.first_where(it => @pieces[it] != :empty))
  nearest.filter(it => @pieces[it] != :guard)
}

fn Model.can_throw(self, from: Int, to: Int, amount: Int) -> Bool {
  cells = if amount == 1 { 3 } else if amount <= 3 { 2 } else { 1 }
  @pieces[to] == :empty and lines[from].any(line => line.find(to) is some(i) and i < cells)
}

fn Model.has_room_for_guard(self, cell: Int) -> Bool {
  @pieces[cell] == :empty and not is_garden(cell)
}

fn Model.can_march(self, from: Int, to: Int) -> Bool {
  @pieces[from] == :guard
    and @has_room_for_guard(to)
    and lines[from].any(line => line.first() == to)
}

fn Model.can_any_march(self) -> Bool {
  for from in 0..61 {
    for to in 0..61 {
      if @can_march(from, to) { return true }
    }
  }

  false
}

fn Model.is_surrounded(self, cell: Int) -> Bool {
  var closed = Set<Int>()
  for side, line in lines[cell] {
    if line.is_empty() {
      closed.add(side)
    } else if @pieces[line[0]] == :guard {
      for turn in [5, 0, 1] { closed.add((side + turn) % 6) }
    }
  }

  closed.size == 6
}

fn Model.sent(take self, from: Int, to: Int, amount: Int) -> Model {
  @pieces[to] = :body(@strength(to) + amount)
  @pieces[from] = if amount == @strength(from) { :empty } else { :body(@strength(from) - amount) }
  self
}

fn Model.pushed(self, from: Int, to: Int) -> Model? {
  line = try lines[from].first_where(it => it.first() == to)
  var guards = 0
  while guards < line.size and @pieces[line[guards]] == :guard { guards += 1 }
  if guards == 0 or @strength(from) < 4 * guards { return none }
  if not @has_room_for_guard(try line.get(guards)) { return none }

  var next = copy self
  for i in reverse 0..guards { next.pieces.swap(line[i], line[i + 1]) }
  next.sent(from, to, @strength(from))
}

// The board before anything is captured, or none if the piece can't move like that.
fn Model.moved(self, move: Move) -> Model? {
  Move { kind, from, to } = move
  whole = @strength(from)
  if @turn == :heaven {
    if kind != :march or not @can_march(from, to) { return none }
    var next = copy self
    next.pieces.swap(from, to)
    return next
  }

  if whole == 0 { return none }
  match kind {
    :leap if @can_throw(from, to, whole) => @sent(from, to, whole)
    :split(part) if part < whole and @can_throw(from, to, part) => @sent(from, to, part)
    :merge if @seen_from(from).has(to) => @sent(from, to, whole)
    :gather if from == to and @seen_from(from).size >= 2 => {
      var next = copy self
      for double in @seen_from(from) { next = next.sent(double, to, @strength(double)) }
      next
    }
    :push => @pushed(from, to)
    else => none
  }
}

fn Model.after(self, move: Move) -> Model? {
  var next = try @moved(move)
  if @ending() is not none { return none }
  for cell in 0..61 {
    if next.strength(cell) > 0 and next.is_surrounded(cell) {
      next.captured += next.strength(cell)
      next.pieces[cell] = :empty
    }
  }

  is_answered = @turn == :monkey and not @is_asleep and next.can_any_march()
  next.turn = if is_answered { :heaven } else { :monkey }
  next.is_asleep = false
  if @turn == :monkey { next.incense -= 1 }
  next
}

// The first position, unless the start is refused.
fn model_start(start: Start) -> (Model, Refusal?) {
  pieces = start.formation.pieces()
  var model = Model {
    pieces,
    captured: 12,
    turn: :monkey,
    incense: start.odds.incense,
    is_asleep: false,
  }

  all = List.filled_by(61, i => i)
  (guards, bodies) =
    (all.filter(it => pieces[it] == :guard), all.filter(it => model.strength(it) > 0))
  placed = bodies.sum(it => model.strength(it))
  model.captured -= placed
  model.is_asleep = start.odds.opener == :monkey_twice
  if start.odds.opener == :heaven and model.can_any_march() { model.turn = :heaven }

  if guards.any(it => is_garden(it)) { return (model, :guard_in_garden) }
  if guards.size != 12 { return (model, :guards(guards.size)) }
  if placed < 8 or placed > 12 { return (model, :strength(placed)) }
  if bodies.filter(it => model.is_surrounded(it)).min_by(it => hex.name(it)) is some(cell) {
    return (model, :surrounded(cell))
  }

  (model, if model.ending() == :peaches_taken { :already_won } else { none })
}

fn expect_agreement(position: Position, tried: [Move]) {
  model = model_of(position)
  expect position.ending() == model.ending()
  disputed = tried.filter(move => position.after(move).map(it => model_of(it)) != model.after(move))
  expect disputed == []
}

test "on a scattered board, every move that can be written does what the model says" {
  everything = imaginable()
  for seed in 0..60 {
    expect_agreement(scattered(seed, if seed % 4 == 0 { :heaven } else { :monkey }), everything)
  }
}

test "all through a duel, every move that can be written does what the model says" {
  everything = imaginable()
  var rng = random.new(each(0..3)), position = copy opening
  loop {
    expect_agreement(position, everything)
    position = position.following(rng.choice(choices.all(position)) else break)
  }
}

test "a start is refused, or begins, as the model says" {
  walled = Start { formation: :arranged(walled_in()), odds: Odds { opener: :heaven } }
  var outcomes = List<Refusal?>()
  for tried in standard + [walled] + List.filled_by(1000, seed => haphazard(seed)) {
    (model, refusal) = model_start(tried)
    expect start.refusal(tried.formation.pieces()) == refusal
    expect tried.position().map(it => model_of(it))
      == if refusal is none { some(model) } else { none }
    outcomes.push(refusal)
  }

  for wanted in [
    Refusal.guard_in_garden,
    :guards(11),
    :guards(13),
    :strength(7),
    :strength(13),
    :surrounded(0),
    :already_won,
  ] {
    expect outcomes.has(wanted)
  }

  expect outcomes.count(it => it is none) > 200
}

test "from other starts, the first moves do what the model says" {
  everything = imaginable()
  for seed, tried in standard + List.filled_by(12, seed => haphazard(seed)) {
    var rng = random.new(seed), position = tried.position() else continue
    for _ in 0..3 {
      expect_agreement(position, everything)
      position = position.following(rng.choice(choices.all(position)) else break)
    }
  }
}

test "two doubles merge along any clear line, even from corner to corner" {
  var longest = 0
  for from in 0..61 {
    for line in lines[from] {
      posts = List.filled_by(61, i => i).filter(it => it != from and not line.has(it))
      var pieces = List.filled(61, Piece.empty)
      for post in posts.filter(it => not is_garden(it))[..12] { pieces[post] = :guard }
      pieces[from] = :body(7)

      for i, to in line {
        pieces[to] = :body(5)
        board = Board.of(pieces) else panic("there are twelve of each")
        (position, merge) = (Position { ..opening, board }, Move { kind: :merge, from, to })
        expect position.allows(merge) and board.strength_in_sight(from) == 5
        expect_agreement(position, [merge])
        pieces[to] = :empty
        longest = max(longest, i + 1)
      }
    }
  }

  expect longest == 8
}
