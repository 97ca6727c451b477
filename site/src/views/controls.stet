// The buttons that act on the duel as a whole. taps.css lays them out, so that they never move.
import icons { Icon }
import ../game
import ../game/hint

pub view Controls() {
  <div class="row controls">
    if game.board_setup.seat != :neither {
      <button
        data-tip="Take back your last move"
        data-tip-keys="U"
        disabled={not game.can_take_back}
        on.click={game.take_back()}
      >
        <Icon name={icons.undo_2}/>"Undo"
      </button>
      <button
        data-tip="Put back what Undo took"
        data-tip-keys="R"
        disabled={not game.can_redo}
        on.click={game.redo()}
      >
        <Icon name={icons.redo_2}/>"Redo"
      </button>
      <button
        data-tip="Ask for a good move"
        data-tip-keys="H"
        disabled={not game.is_persons_turn}
        aria-busy={hint.find.running}
        on.click={hint.find()}
      >
        <Icon name={icons.lightbulb}/>"Hint"
      </button>
    } else {
      <button disabled={game.ending is not none} on.click={game.toggle_pause()}>
        if game.is_paused { "Resume" } else { "Pause" }
      </button>
    }
    if game.ending is not none { <Onward/> }
  </div>
}

view Onward() {
  match game.trial {
    none => <button class="primary" on.click={game.begin(game.board_setup, game.full_duel_start)}>
      "Play again"
    </button>
    some(trial) if not game.is_trial_won => <button
      class="primary"
      on.click={game.begin_trial(trial)}
    >
      "Try again"
    </button>
    some(trial) => {
      if trial.next() is some(next) {
        <button class="primary" on.click={game.begin_trial(next)}>"Next trial"</button>
      } else {
        <button class="primary" on.click={game.leave_trial()}>"On to the duel"</button>
      }
    }
  }
}
