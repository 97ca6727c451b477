// A duel as the turns that have been played, so that it can be retold, taken back and redone.
import json { Json }
import ../rules/hex { Cell }
import ../rules/moves { Move }
import ../rules/position { Position, Side, mover }

part proofs/duel

pub data Turn { before: Position, move: Move }
pub data Travel { from: Cell, to: Cell }

// Which sides people play. The computer plays the rest.
pub type Seat = monkey | heaven | both | neither
Seat is Json

pub type Duel {
  pub readonly position: Position,
  pub readonly turns: List<Turn> = [],
  // The turns that Undo has taken, in the order that they were played.
  pub readonly undone: List<Turn> = [],
}
  // Each turn was allowed, and led to the next position.
  claim every i, turn in @turns { turn.before.after(turn.move) == @position_after(i + 1) }
  claim @position.is_playable() and every turn in @turns { turn.before.is_playable() }
  // What can be redone carries on from this position, by the rules.
  claim if @undone.first() is some(next) { next.before == @position }
  claim every turn in @undone { turn.before.is_playable() and turn.before.allows(turn.move) }
  claim every i in 1..@undone.size {
    @undone[i - 1].before.after(@undone[i - 1].move) == @undone[i].before
  }

// The position once this many turns had been played.
pub spec fn Duel.position_after(self, count: Int) -> Position {
  if 0 <= count < @turns.size { @turns[count].before } else { @position }
}

pub table plays(seat: Seat, side: Side) -> Bool {
  :both   | _       => true
  :monkey | :monkey => true
  :heaven | :heaven => true
  _       | _       => false
}

pub fn Duel.new(take start: Position) -> Duel {
  proved require start.is_playable()

  Duel { position: start }
}

pub spec fn Duel.continues(self, earlier: Duel, move: Move) -> Bool {
  earlier.position.after(move) == @position
    and @turns == earlier.turns + [Turn { before: earlier.position, move }]
    and @undone.is_empty()
}

// Returns false, and changes nothing, if the move isn't allowed.
pub fn Duel.play(edit self, move: Move) -> Bool {
  claim result == (old @position).allows(move)
  claim if result { @continues(old self, move) } else { identical(self, old self) }

  next = @position.after(move) else return false
  @turns.push(Turn { before: replace(edit @position, next), move })
  @undone.clear()
  true
}

fn Duel.last_turn_of(self, seat: Seat) -> Int? {
  @turns.find_last_where(turn => plays(seat, turn.before.turn))
}

pub fn Duel.can_take_back(self, seat: Seat) -> Bool {
  claim result == any turn in @turns { plays(seat, mover(turn.move)) }

  @last_turn_of(seat) is not none
}

// This is `later` as it stood just before the last move that a person in this seat made, with the
// rest of it kept to be redone.
pub spec fn Duel.undoes(self, later: Duel, seat: Seat) -> Bool {
  kept = @turns.size
  kept < later.turns.size
    and @turns == later.turns[..kept]
    and @position == later.position_after(kept)
    and @undone == later.turns[kept..] + later.undone
    and every i in kept..later.turns.size { plays(seat, mover(later.turns[i].move)) == (i == kept) }
}

// Takes back the last move that a person made, and any answer to it.
pub fn Duel.take_back(edit self, seat: Seat) {
  claim if old @can_take_back(seat) { @undoes(old self, seat) } else { identical(self, old self) }

  // The person gets to move again. Undo never hands the turn to the computer.
  claim if old @can_take_back(seat) { plays(seat, @position.turn) and @position.ending() is none }

  last = @last_turn_of(seat) else return
  @position = @turns[last].before
  @undone = @turns[last..] + @undone
  @turns.truncate(last)
}

pub fn Duel.can_redo(self) -> Bool { not @undone.is_empty() }

// The computer is never left to move while there's something to redo, since its move would forget
// that.
pub spec fn Duel.waits_for(self, seat: Seat) -> Bool {
  @undone.is_empty() or plays(seat, @position.turn)
}

// Puts back the move that the last Undo took, and the answers that it took with it.
pub fn Duel.redo(edit self, seat: Seat) {
  proved require @waits_for(seat)
  claim if old @can_redo() { (old self).undoes(self, seat) } else { identical(self, old self) }
  claim @waits_for(seat)

  if not @can_redo() { return }
  answers = @undone[1..].find_where(turn => plays(seat, turn.before.turn)) else @undone.size - 1
  last = @undone[answers]
  @position = last.before.following(last.move)
  @turns.extend(@undone[..answers + 1])
  @undone.remove_range(0, answers + 1)
}

// What can be redone is the listed moves, up to the first that isn't allowed.
pub spec fn Duel.recalls(self, listed: [Move]) -> Bool {
  furthest = if @undone.last() is some(last) { last.before.after(last.move) } else { @position }
  @undone.size <= listed.size
    and (every i, turn in @undone { turn.move == listed[i] })
    and if listed.get(@undone.size) is some(next) { furthest?.allows(next) == false }
}

// Makes these the moves that can be redone, as far as they're allowed.
pub fn Duel.recall(edit self, listed: [Move]) {
  claim @position == old @position and @turns == old @turns and @recalls(listed)
  claim never panics

  var undone = List<Turn>(), reached = copy @position
  for move in listed {
    next = reached.after(move) else break
    undone.push(Turn { before: replace(edit reached, next), move })
  }

  @undone = undone
}

// This duel's moves are the first of those listed.
pub spec fn Duel.replays(self, listed: [Move]) -> Bool {
  @turns.size <= listed.size and every i, turn in @turns { turn.move == listed[i] }
}

// The bodies that this turn captured, with their strengths.
pub fn Turn.captives(self) -> List<(Cell, Int)> {
  var board = copy @before.board
  if not moves.is_allowed(board, @move) { panic("a turn's move was allowed") }
  moves.make(edit board, @move)
  board.bodies().filter(cell => board.is_surrounded(cell)).map(cell => (cell, board.strength(cell)))
}

// Each piece that this turn moved.
pub fn Turn.travels(self) -> List<Travel> {
  Move { kind, from, to } = @move
  match kind {
    :gather => @before.board.in_sight(to).map(double => Travel { from: double, to })
    :push => {
      direction = hex.direction_to(from, to) else panic("a push goes to a neighbor")
      var found = List<Travel>(), behind = from
      for cell in hex.ray(from, direction) {
        found.push(Travel { from: behind, to: cell })
        if @before.board.is_empty(cell) { break }
        behind = cell
      }

      found
    }
    else => [Travel { from, to }]
  }
}
