// What the computer's search found, on its last move.
import ../game
import ../game/computer
import ../play/words
import ../rules/position { Side }

pub view Thoughts() {
  if computer.last_verdict is some(verdict) {
    side = if verdict is :of_monkey(_) { Side.monkey } else { Side.heaven }
    <section class="thoughts">
      <h2>"What {game.board_setup.level.player(side)} saw"</h2>
      <p>{words.explain(verdict)}</p>
    </section>
  }
}
