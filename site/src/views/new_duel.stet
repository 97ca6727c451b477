// The dialog that starts a duel. Nothing changes until its form is sent, or the
// player goes on to arrange.
import icons { Icon }
import widgets/dialog
import ../game
import ../game/saves
import ../play/duel { Seat, plays }
import ../play/session { Setup }
import ../rules/start { Formation, Start, standard }
import ../search/rival { Level }
import ./figures { Portrait }
import ./miniature { Miniature }
import ./odds { OddsFields }

pub view NewDuel(on.close) {
  var setup = game.full_duel_setup
  var start = game.full_duel_start

  fn begin() {
    game.begin(@setup, @start)
    on.close()
  }

  fn arrange() {
    game.arrange(@setup, @start)
    on.close()
  }

  <dialog.Dialog class="new-duel" aria-label="Choose a duel" on.close={on.close()}>
    <form on.submit={begin()}>
      <h2>"A new duel"</h2>
      <div class="choices">
        <div class="halves">
          <div><Players setup={edit @setup}/></div>
          <div>
            <Formations start={edit @start}/>
            <OddsFields odds={@start.odds} on.change={@start.odds = value}/>
          </div>
        </div>
        <div class="more" aria-hidden="true">
          "Scroll for more"<Icon name={icons.chevrons_down}/>
        </div>
        <div class="lid"></div>
      </div>
      <Warning/>
      <footer>
        <button type="button" on.click={on.close()}>"Cancel"</button>
        <button type="button" on.click={arrange()}>"Arrange"</button>
        <button class="primary">"Begin"</button>
      </footer>
    </form>
  </dialog.Dialog>
}

pub view Warning() {
  if game.has_unfinished_duel { <p>"Beginning will replace your unfinished duel."</p> }
}

view Players(edit setup: Setup) {
  <div class="options seats" role="group" aria-label="Who plays">
    for choice in Seat.all {
      <button
        type="button"
        class="plain option"
        aria-pressed={@setup.seat == choice}
        on.click={@setup.seat = choice}
      >
        <span class="faces">
          if choice != :heaven { <Portrait side={:monkey}/> }
          if choice != :monkey { <Portrait side={:heaven}/> }
        </span>
        {seat_label(choice)}
      </button>
    }
  </div>
  <div class="options levels" role="group" aria-label="How well the computer plays">
    for choice in Level.all {
      <button
        type="button"
        class="plain option"
        disabled={@setup.seat == :both}
        aria-label={choice.label}
        aria-pressed={@setup.level == choice}
        on.click={@setup.level = choice}
      >
        {choice.label}
        if not plays(@setup.seat, :monkey) { <small>{choice.king}</small> }
        if not plays(@setup.seat, :heaven) { <small>{choice.commander}</small> }
      </button>
    }
  </div>
}

data Choice { key name: Text, start: Start }

fn formations_on_offer() -> List<Choice> {
  var starts = copy standard
  if saves.own_start is some(own) { starts.push(own) }
  var choices = starts.map(start => Choice { name: formation_label(start.formation), start })
  if not starts.any(start => start.formation == game.full_duel_start.formation) {
    choices.push(Choice { name: "This duel's", start: game.full_duel_start })
  }

  if game.start_from_here is some(here) { choices.push(Choice { name: "From here", start: here }) }
  choices
}

view Formations(edit start: Start) {
  // The computer may move meanwhile, or another tab begin an arrangement, but these have to stay.
  var choices = formations_on_offer()

  // From here can have the same pieces as this duel's start. It's last, so it isn't the one found.
  var chosen = @choices.find_where(choice => choice.start.formation == @start.formation)

  <div class="options formations" role="group" aria-label="Formation">
    for i, choice in @choices {
      <button
        type="button"
        class="plain option"
        aria-label={choice.name}
        aria-pressed={@chosen == i}
        on.click={
          @chosen = i
          @start = choice.start
        }
      >
        <Miniature pieces={choice.start.formation.pieces()}/>
        {choice.name}
      </button>
    }
  </div>
}

table seat_label(seat: Seat) -> Str {
  :monkey  => "Be the Monkey King"
  :heaven  => "Command Heaven"
  :both    => "Play with a friend"
  :neither => "Watch"
}

table formation_label(formation: Formation) -> Str {
  :ring        => "The Ring"
  :pincer      => "The Pincer"
  :watchtowers => "The Watchtowers"
  :arranged(_) => "My own"
}
