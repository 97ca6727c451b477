// The search for a hint.
import ../game
import ../thinker
import ./picking

pub action find() {
  skip if running

  if not game.is_persons_turn { return }
  picking.follow_hint((await thinker.consult(game.now, :hard)).move())
}

// A hint that's on its way is dropped in two places. `picking.choose` drops it for any choice,
// which it would overrule, and for any change of the board, which clears the choice. `game.arrange`
// drops it because the duel has to wait just as it is.
pub fn drop() { find.stop() }
