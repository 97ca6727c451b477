// The duel or trial that's on the page, and all that changes it. The saves, the move that's being
// put together, the hint and the computer's turn are in game/.
import ./game/computer
import ./game/hint
import ./game/picking
import ./game/saves { Author }
import ./play/arrangement { Change }
import ./play/duel { Turn, plays }
import ./play/session { Session, Setup }
import ./play/trials { Trial }
import ./rules/moves { Move }
import ./rules/start { Start }
import ./rules/threats

var session = saves.restore_duel()

pub live trial = @session.attempt?.trial
pub live draft = @session.draft
pub live is_arranging = @draft is not none
pub live is_trial_won = @session.trial_won() is not none
pub live full_duel_setup = @session.full.setup
pub live full_duel_start = @session.full.start
pub live start_from_here = @session.start_from_here()
pub live has_unfinished_duel = @session.has_unfinished_duel()
pub live board_setup = @session.board_setup()
pub live current = @session.current()
pub live now = @current.position
pub live ending = @now.ending()
pub live looming = threats.looming_win(@now)
pub live is_persons_turn = @ending is none and plays(@board_setup.seat, @now.turn)
pub live is_computers_turn = @ending is none and not @is_persons_turn
pub live can_take_back = @current.can_take_back(@board_setup.seat)
pub live can_redo = @current.can_redo()
pub live is_paused = @session.is_paused()

// This is none unless the board got as it is by a move, so that nothing else is animated.
pub var just_played: Turn? = none

pub fn play(move: Move) {
  if @session.play(move) { finish_move(:person) }
}

pub fn play_computers_move(move: Move) {
  if not @session.play(move) {
    panic("the computer's move is for the board that's on the page")
  }

  finish_move(:computer)
}

fn finish_move(author: Author) {
  saves.keep_duel(@session, author)
  if @session.trial_won() is some(won) { saves.keep_pass(won) }
  @just_played = @current.turns.last()
  picking.clear()
}

pub fn begin(setup: Setup, start: Start) {
  @session = Session.of(setup, start) else panic("a start that's refused isn't offered")
  saves.keep_duel(@session, :person)
  forget_last_board()
}

pub fn arrange(setup: Setup, start: Start) {
  @session.arrange(setup, start)
  hint.drop()

  // The last move isn't played over again when its board comes back.
  @just_played = none
}

pub fn rearrange(change: Change) { @session.rearrange(change) }
pub fn stop_arranging() { @session.stop_arranging() }

pub fn begin_arranged() {
  finished = @draft else return
  start = finished.arrangement.start() else return
  saves.keep_own(finished.arrangement)
  begin(finished.setup, start)
}

pub fn begin_trial(trial: Trial) {
  @session.begin_trial(trial)
  forget_last_board()
}

pub fn leave_trial() {
  @session.leave_trial()
  forget_last_board()
}

pub fn take_back() {
  if not @can_take_back { return }
  @session.take_back()
  saves.keep_duel(@session, :person)
  forget_last_board()
}

pub fn redo() {
  if not @can_redo { return }
  @session.redo()
  saves.keep_duel(@session, :person)
  forget_last_board()
}

pub fn toggle_pause() { @session.toggle_pause() }

// The board has changed without a move, so what was shown or chosen on the last one is out of date.
fn forget_last_board() {
  @just_played = none
  computer.forget_verdict()
  picking.clear()
}
