// The dialog that starts a duel. Nothing changes until its form is sent, or the
// player goes on to arrange.
import widgets/dialog
import ../game
import ../play/duel { Seat, plays }
import ../play/session { Setup }
import ../rules/start { Formation, Start, standard }
import ../search/rival { Level }
import ./figures { Portrait }
import ./miniature { Miniature }
import ./odds { OddsFields }

pub view NewDuel(on.close) {
  var setup = game.chosen_setup
  var start = game.chosen_start

  fn begin() {
    game.begin(@setup, @start)
    on.close()
  }

  fn arrange() {
    game.arrange(@setup, @start)
    on.close()
  }

  <dialog.Dialog class="new-duel" aria-label="Choose a duel" on.close={on.close()}>
    <form on.submit={begin()}>
      <h2>"A new duel"</h2>
      <div class="halves">
        <div><Players setup={edit @setup}/></div>
        <div>
          <Formations start={edit @start}/>
          <OddsFields odds={@start.odds} on.change={@start.odds = value}/>
        </div>
      </div>
      <Warning/>
      <footer>
        <button type="button" on.click={on.close()}>"Cancel"</button>
        <button type="button" on.click={arrange()}>"Arrange"</button>
        <button class="primary">"Begin"</button>
      </footer>
    </form>
  </dialog.Dialog>
}

pub view Warning() {
  if game.has_unfinished_duel { <p>"Beginning will replace your unfinished duel."</p> }
}

view Players(edit setup: Setup) {
  <div class="options seats" role="group" aria-label="Who plays">
    for choice in Seat.all {
      <button
        type="button"
        class="plain"
        aria-pressed={@setup.seat == choice}
        on.click={@setup.seat = choice}
      >
        <span class="faces">
          if choice != :heaven { <Portrait side={:monkey}/> }
          if choice != :monkey { <Portrait side={:heaven}/> }
        </span>
        {seat_label(choice)}
      </button>
    }
  </div>
  <div class="options levels" role="group" aria-label="How well the computer plays">
    for choice in Level.all {
      <button
        type="button"
        class="plain"
        disabled={@setup.seat == :both}
        aria-label={choice.label}
        aria-pressed={@setup.level == choice}
        on.click={@setup.level = choice}
      >
        {choice.label}
        if not plays(@setup.seat, :monkey) { <small>{choice.king}</small> }
        if not plays(@setup.seat, :heaven) { <small>{choice.commander}</small> }
      </button>
    }
  </div>
}

view Formations(edit start: Start) {
  // Another tab may begin an arrangement meanwhile, but the one that's chosen here has to stay.
  var own = game.own_start
  live current = game.chosen_start

  <div class="options formations" role="group" aria-label="Formation">
    for i, choice in standard key i {
      <Tile name={formation_label(choice.formation)} choice={choice} start={edit @start}/>
    }
    if @own is some(own) {
      <Tile name={formation_label(own.formation)} choice={own} start={edit @start}/>
    }
    if @current.formation is :arranged(_) and @own?.formation != @current.formation {
      <Tile name="This duel's" choice={@current} start={edit @start}/>
    }
  </div>
}

view Tile(name: Str, choice: Start, edit start: Start) {
  <button
    type="button"
    class="plain"
    class.arranged={choice.formation is :arranged(_)}
    aria-label={name}
    aria-pressed={@start.formation == choice.formation}
    on.click={@start = choice}
  >
    <Miniature pieces={choice.formation.pieces()}/>
    {name}
  </button>
}

table seat_label(seat: Seat) -> Str {
  :monkey  => "Be the Monkey King"
  :heaven  => "Command Heaven"
  :both    => "Play with a friend"
  :neither => "Watch"
}

table formation_label(formation: Formation) -> Str {
  :ring        => "The Ring"
  :pincer      => "The Pincer"
  :watchtowers => "The Watchtowers"
  :arranged(_) => "My own"
}
