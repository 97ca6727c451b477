// The story of the duel so far, newest first.
import ../game
import ../play/words

pub view Chronicle() {
  <section class="chronicle">
    <h2>"Chronicle"</h2>
    if game.current.turns.is_empty() { <p>"Nobody has moved yet."</p> }
    <div class="room">
      <ol reversed aria-live="polite">
        for i, turn in reverse game.current.turns key i {
          <li class={turn.before.turn.name}>{words.retell(turn)}</li>
        }
      </ol>
    </div>
  </section>
}
