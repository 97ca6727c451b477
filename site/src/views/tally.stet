// The figures that decide the duel: strength free and captured, and the incense that's left.
import ../game
import ../rules/board { total_strength }
import ../rules/hex
import ../rules/position { goal, opening }
import ./figures { Hair, Peach }

pub view Tally() {
  live board = game.now.board
  live free = @board.bodies().sum(cell => @board.strength(cell))
  live gathered = hex.garden.map(cell => @board.strength(cell)).max() else 0

  <dl class="readout tally">
    <div>
      <dt>"Strongest in the garden"</dt>
      <dd class="figure">
        if @gathered > goal { "{@gathered} ({goal} needed)" } else { "{@gathered} of {goal}" }
      </dd>
      <dd class="gauge"><Peaches ripe={@gathered}/></dd>
    </div>
    <div>
      <dt>"Hairs"</dt>
      <dd class="figure">"{@free} free, {@board.captured} captured"</dd>
      <dd class="gauge"><Hairs free={@free}/></dd>
    </div>
    <div>
      <dt>"Incense"</dt>
      <dd class="figure">"{game.now.incense.with_noun("move", "moves")} left"</dd>
      <dd class="gauge"><Incense left={game.now.incense}/></dd>
    </div>
  </dl>
}

view Peaches(ripe: Int) {
  <svg viewBox="0 0 336 30" aria-hidden="true">
    for i in 0..goal {
      <g class="peach" class.ripe={i < ripe} transform="translate({21 + 42 * i} 15) scale(0.75)">
        <Peach/>
      </g>
    }
  </svg>
}

// The hairs to the left of the line are the ones that he can't do without.
view Hairs(free: Int) {
  <svg viewBox="0 0 336 30" aria-hidden="true">
    for i in 0..total_strength {
      <g class="hair" class.lost={i >= free} transform="translate({14 + 28 * i} 15) scale(0.85)">
        <Hair/>
      </g>
    }
    <path class="limit" d="M{28 * goal} 1V29"/>
  </svg>
}

view Incense(left: Int) {
  length = 300 * left / opening.incense

  <svg viewBox="0 0 336 22" aria-hidden="true">
    <path class="ash" d="M20 14h300"/>
    <path class="stick" d="M20 14h{length}"/>
    <rect class="holder" y="7" width="20" height="14" rx="4"/>
    if left > 0 {
      <g transform="translate({20 + length} 14)">
        <path class="smoke" d="M0-4C-3-9 4-7 5-10S11-10 13-13"/>
        <circle class="ember" r="3.5"/>
      </g>
    }
  </svg>
}
