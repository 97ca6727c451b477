// A duel as the turns that have been played, so that it can be retold and taken back.
import json { Json }
import ../rules/hex { Cell }
import ../rules/moves { Move }
import ../rules/position { Position, Side }

pub data Turn { before: Position, move: Move }
pub data Travel { from: Cell, to: Cell }

// Which sides people play. The computer plays the rest.
pub type Seat = monkey | heaven | both | neither
Seat is Json

pub type Duel { pub readonly position: Position, pub readonly turns: List<Turn> = [] }

pub table plays(seat: Seat, side: Side) -> Bool {
  :both   | _       => true
  :monkey | :monkey => true
  :heaven | :heaven => true
  _       | _       => false
}

pub fn Duel.new(take start: Position) -> Duel { Duel { position: start } }

// Returns false, and changes nothing, if the move isn't allowed.
pub fn Duel.play(edit self, move: Move) -> Bool {
  next = @position.after(move) else return false
  @turns.push(Turn { before: replace(edit @position, next), move })
  true
}

fn Duel.last_turn_of(self, seat: Seat) -> Int? {
  @turns.find_last_where(turn => plays(seat, turn.before.turn))
}

pub fn Duel.can_take_back(self, seat: Seat) -> Bool { @last_turn_of(seat) is not none }

// Takes back the last move that a person made, and any answer to it.
pub fn Duel.take_back(edit self, seat: Seat) {
  last = @last_turn_of(seat) else return
  @position = @turns[last].before
  @turns.truncate(last)
}

// The bodies that this turn captured, with their strengths.
pub fn Turn.captives(self) -> List<(Cell, Int)> {
  var board = copy @before.board
  if not moves.is_allowed(board, @move) { panic("a turn's move was allowed") }
  moves.make(edit board, @move)
  board.bodies().filter(cell => board.is_surrounded(cell)).map(cell => (cell, board.strength(cell)))
}

// Each piece that this turn moved.
pub fn Turn.travels(self) -> List<Travel> {
  Move { kind, from, to } = @move
  match kind {
    :gather => @before.board.in_sight(to).map(double => Travel { from: double, to })
    :push => {
      direction = hex.direction_to(from, to) else panic("a push goes to a neighbor")
      var found = List<Travel>(), behind = from
      for cell in hex.ray(from, direction) {
        found.push(Travel { from: behind, to: cell })
        if @before.board.is_empty(cell) { break }
        behind = cell
      }

      found
    }
    else => [Travel { from, to }]
  }
}
