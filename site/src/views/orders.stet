// The controls for the piece that's picked: how much to send, and whom to merge with.
import icons { Icon }
import ../game
import ../game/picking
import ../play/offers { Offer }
import ../play/words
import ../rules/hex

pub view Orders() {
  live strength = if picking.picked is some(cell) { game.now.board.strength(cell) } else { 0 }
  live unions = picking.offered.filter(offer => offer.is_union())

  <section class="orders" aria-label="Orders">
    <p>{prompt(@strength)}</p>
    if @strength > 1 { <Portions strength={@strength}/> }
    if not @unions.is_empty() {
      <div class="unions">
        for offer in @unions key offer.move.to {
          <button
            class="small"
            class.primary={offer.outlook == :winning}
            data-tip={words.advise(game.now.board, offer)}
            on.click={game.play(offer.move)}
          >
            if offer.is_dangerous() {
              <span class="caution"><Icon name={icons.circle_alert}/></span>
            }
            {union_label(offer)}
          </button>
        }
      </div>
    }
  </section>
}

view Portions(strength: Int) {
  <div class="portions" role="group" aria-label="Strength to send">
    <button
      class="plain pill most"
      aria-pressed={picking.portion is none}
      on.click={picking.set_portion(none)}
    >
      "Most"
    </button>
    for amount in 1..strength {
      <button
        class="plain pill"
        aria-label="Send {amount}"
        aria-pressed={picking.portion == amount}
        on.click={picking.set_portion(amount)}
      >
        "{amount}"
      </button>
    }
  </div>
}

fn prompt(strength: Int) -> Text {
  if not game.is_persons_turn { return "" }
  if picking.hinted is some(move) { return "Hint: {words.describe(game.now.board, move)}." }
  if picking.picked is none {
    return if game.now.turn == :monkey {
      "Pick a monkey to move, split or merge."
    } else {
      "Pick a guard to march."
    }
  }

  if picking.offered.is_empty() { return "There's nowhere for that to go." }
  if picking.portion is some(amount) {
    return "Pick a cell for a double of {amount}. That leaves {strength - amount}."
  }

  match strength {
    0 => "Pick a cell to march to."
    1 => "A single hair can't split, but it leaps three cells."
    else => "Pick a numbered cell, or choose how much to send."
  }
}

fn union_label(offer: Offer) -> Text {
  deed = if offer.move.kind is :gather {
    "Gather all in sight"
  } else {
    "Merge into {hex.name(offer.move.to)}"
  }

  "{deed} ({offer.strength})"
}
