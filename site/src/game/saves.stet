// What the browser keeps: one duel, My own, and the trials that have been passed.
import storage
import ../play/arrangement { Arrangement }
import ../play/session { Saved, Session }
import ../play/trials { Trial }

// Who changed the duel.
pub type Author = person | computer

live saved_duel = storage.slot("duel", Saved {})
live saved_own = storage.slot<Arrangement?>("own", none)
live saved_passes = storage.slot("passed", List<Trial>())

// What this tab read, with any damage, or last tried to save. Any other save is another tab's.
var last_save = @saved_duel.value

pub live own_start = @saved_own.value?.start()
pub live passed = @saved_passes.value

pub fn restore_duel() -> Session { @last_save.restore() }

// Each tab plays its own duel, and the one that a person changed last comes back after a reload.
// Nobody may be looking at a tab where the computer moves, so its move is only saved over the duel
// that it continues. A change to a trial saves nothing.
pub fn keep_duel(session: Session, author: Author) {
  if session.attempt is not none { return }
  (before, after) = (@last_save, session.to_saved())
  match author {
    :person => @saved_duel.set(after)
    :computer => @saved_duel.change(it => if it == before { it = after })
  }

  @last_save = after
}

pub fn keep_own(take arrangement: Arrangement) { @saved_own.set(arrangement) }

pub fn keep_pass(trial: Trial) {
  @saved_passes.change(it => if not it.has(trial) { it.push(trial) })
}
