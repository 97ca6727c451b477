// The form in which a session's full duel is saved. It's a part of session.stet, since nothing else
// may put back what can be redone.
part of session

// A duel is saved as its start and its moves, so no saved text can put a position on the board that
// the rules couldn't reach from a start that's allowed.
pub data Saved {
  setup: Setup = Setup {},
  start: Start = Start {},
  moves: List<Move> = [],
  undone: List<Move> = [],
}

Saved is Json
Setup is Json

pub fn Session.to_saved(self) -> Saved {
  Saved {
    setup: @full.setup,
    start: @full.start,
    moves: @full.duel.turns.map(turn => turn.move),
    undone: @full.duel.undone.map(turn => turn.move),
  }
}

// Replays the moves as far as they're allowed. What was undone only counts if they all were, and
// if it begins with a person's move. A start that's refused gives a new duel in The Ring.
pub fn Saved.restore(self) -> Session {
  spec is_allowed = @start.position() is not none
  claim result.full.setup == @setup and result.attempt is none and result.draft is none
  claim if is_allowed { result.full.start == @start } else { result.is_fresh(@setup, Start {}) }
  claim result.full.duel.replays(@moves)
  claim if is_allowed and @moves.get(result.full.duel.turns.size) is some(next) {
    not result.full.duel.position.allows(next)
  }

  claim if is_allowed
      and result.full.duel.turns.size == @moves.size
      and plays(@setup.seat, result.full.duel.position.turn) {
    result.full.duel.recalls(@undone)
  } else {
    not result.full.duel.can_redo()
  }

  claim never panics

  var restored = Session.of(@setup, @start) else return Session(@setup)
  for i, move in @moves {
    invariant restored.full.duel.turns.size == i and restored.full.duel.replays(@moves)
    invariant not restored.full.duel.can_redo() and restored.draft is none

    if not restored.play(move) { return restored }
  }

  if plays(@setup.seat, restored.full.duel.position.turn) { restored.full.duel.recall(@undone) }
  restored
}
