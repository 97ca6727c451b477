// The dialog that starts a duel. Nothing changes until its form is sent.
import widgets/dialog
import ../game
import ../play/duel { Seat, plays }
import ../play/session { Setup }
import ../search/rival { Level }
import ./figures { Portrait }

pub view NewDuel(on.close) {
  var seat = game.chosen_setup.seat
  var level = game.chosen_setup.level

  fn begin() {
    game.begin(Setup { seat: @seat, level: @level }, game.chosen_start)
    on.close()
  }

  <dialog.Dialog aria-label="Choose a duel" on.close={on.close()}>
    <form on.submit={begin()}>
      <h2>"A new duel"</h2>
      <div class="options" role="group" aria-label="Who plays">
        for choice in Seat.all {
          <button
            type="button"
            class="plain"
            aria-pressed={@seat == choice}
            on.click={@seat = choice}
          >
            <span class="faces">
              if choice != :heaven { <Portrait side={:monkey}/> }
              if choice != :monkey { <Portrait side={:heaven}/> }
            </span>
            {seat_label(choice)}
          </button>
        }
      </div>
      <div class="options levels" role="group" aria-label="How well the computer plays">
        for choice in Level.all {
          <button
            type="button"
            class="plain"
            disabled={@seat == :both}
            aria-label={choice.label}
            aria-pressed={@level == choice}
            on.click={@level = choice}
          >
            {choice.label}
            if not plays(@seat, :monkey) { <small>{choice.king}</small> }
            if not plays(@seat, :heaven) { <small>{choice.commander}</small> }
          </button>
        }
      </div>
      if game.has_unfinished_duel { <p>"Beginning will replace your unfinished duel."</p> }
      <footer>
        <button type="button" on.click={on.close()}>"Cancel"</button>
        <button class="primary">"Begin"</button>
      </footer>
    </form>
  </dialog.Dialog>
}

table seat_label(seat: Seat) -> Str {
  :monkey  => "Be the Monkey King"
  :heaven  => "Command Heaven"
  :both    => "Play with a friend"
  :neither => "Watch"
}
