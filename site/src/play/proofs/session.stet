// The claims that compare two calls: that Redo reverses Undo, and that a save reads back.
part of session

// Undo and then Redo gives back exactly the same duel or trial, with its whole history.
pub proof fn redo_reverses_undo(session: Session) {
  require session.current().can_take_back(session.board_setup().seat)
  claim redone(taken_back(session)) == session

  spec earlier = taken_back(session)
  spec again = redone(earlier)
  if session.draft is none {
    duel.undo_loses_nothing(
      earlier.current(),
      session.current(),
      again.current(),
      session.board_setup().seat,
    )
  }
}

// A claim can't change a value, so these two give it the changed one.
fn taken_back(take session: Session) -> Session {
  session.take_back()
  session
}

fn redone(take session: Session) -> Session {
  session.redo()
  session
}

// What's saved brings back the same players, start and duel, with every turn of its history and
// all that can be redone.
pub proof fn saving_loses_nothing(session: Session) {
  spec restored = session.to_saved().restore()
  claim restored.full.setup == session.full.setup and restored.full.duel == session.full.duel
  claim restored.full.start == session.full.start

  duel.same_moves_tell_the_same_story(
    session.full.duel,
    restored.full.duel,
    session.to_saved().moves,
    restored.full.duel.turns.size,
  )
  duel.same_moves_are_redone_alike(
    session.full.duel, restored.full.duel, restored.full.duel.undone.size,
  )
}

pub proof fn reads_back_from_json(saved: Saved) {
  claim json.decode<Saved>(json.encode(saved)) == saved
}
