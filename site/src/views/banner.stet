// Whose turn it is and what matters most just now, or else how the duel ended.
import ../game
import ../rules/hex
import ../rules/position { Ending, Side, fatal_loss, goal }
import ../rules/threats
import ./figures { Portrait }

pub view Banner() {
  <Notice side={game.ending?.winner() else game.now.turn} title={headline()}>{news()}</Notice>
}

pub view Notice(side: Side, title: Str, children: view()) {
  <div class="banner {side.name}" role="status">
    <Portrait side={side}/>
    <div class="words"><h2>{title}</h2><p>children()</p></div>
  </div>
}

fn headline() -> Text {
  turn = game.now.turn
  if game.ending is some(ending) { return "{side_name(ending.winner())} wins" }
  if game.is_paused { return "Paused" }
  if not game.is_persons_turn { return "{game.board_setup.level.player(turn)} is thinking…" }

  if game.board_setup.seat == :both { "{side_name(turn)} to move" } else { "Your move" }
}

fn news() -> Text {
  if game.ending is some(ending) { return epitaph(ending) }
  if game.trial is not none and game.current.turns.is_empty() {
    count = game.now.incense.with_noun("move", "moves")
    return if game.now.turn == :monkey { "Win in {count}." } else { "Hold him off for {count}." }
  }

  if game.looming is some(win) {
    lead = if game.now.turn == :monkey { "can win now" } else { "threatens to win" }
    return "The Monkey King {lead} at {hex.name(win.to)}!"
  }

  if game.now.is_heaven_asleep and game.now.incense >= 2 {
    return "Heaven is slow to wake, so the Monkey King opens with two moves."
  }

  exposed = threats.exposed(game.now).map(cell => hex.name(cell))
  if not exposed.is_empty() { return "One march could surround {exposed.join(" or ")}!" }
  match game.now.turn {
    :monkey => "The Monkey King needs one body of {goal} among the peaches."
    :heaven => "Heaven has to capture {fatal_loss} hairs, or outlast the incense."
  }
}

table epitaph(ending: Ending) -> Str {
  :peaches_taken  => "He eats the peaches of immortality, every last one."
  :monkey_subdued => "Too many doubles are hairs again. It's five hundred years under the mountain."
  :incense_burned => "The incense has burned out, and the peaches go to the Queen Mother's feast."
}

table side_name(side: Side) -> Str {
  :monkey => "The Monkey King"
  :heaven => "Heaven"
}
