// The duel that's on the page, and the move that's being put together.
import ./game/computer
import ./game/saves { Author }
import ./play/arrangement { Change }
import ./play/duel { Turn, plays }
import ./play/offers
import ./play/session { Session, Setup }
import ./play/trials { Trial }
import ./rules/hex { Cell }
import ./rules/moves { Move }
import ./rules/start { Start }
import ./rules/threats
import ./thinker

var session = saves.restore_duel()

pub live trial = @session.attempt?.trial
pub live draft = @session.draft
pub live is_arranging = @draft is not none
pub live is_trial_won = @session.trial_won() is not none
pub live full_duel_setup = @session.full.setup
pub live full_duel_start = @session.full.start
pub live start_from_here = @session.start_from_here()
pub live has_unfinished_duel = @session.has_unfinished_duel()
pub live board_setup = @session.board_setup()
pub live current = @session.current()
pub live now = @current.position
pub live ending = @now.ending()
pub live looming = threats.looming_win(@now)
pub live is_persons_turn = @ending is none and plays(@board_setup.seat, @now.turn)
pub live is_computers_turn = @ending is none and not @is_persons_turn
pub live can_take_back = @current.can_take_back(@board_setup.seat)
pub live can_redo = @current.can_redo()
pub live is_paused = @session.is_paused()

// This is none unless the board got as it is by a move, so that nothing else is animated.
pub var just_played: Turn? = none

var clicked: Cell? = none
pub var hint: Move? = none

// How much to split off. If it's none, a move sends the most that can get there.
pub var portion: Int? = none

pub live movable = movable_pieces()

// A lone body needs no click to be picked.
pub live picked = if @movable.size == 1 { @movable.first() } else { @clicked }
pub live offered = if @picked is some(cell) { offers.for_piece(@now, cell, @portion) } else { [] }

fn movable_pieces() -> List<Cell> {
  if not @is_persons_turn { return [] }
  if @now.turn == :monkey { @now.board.bodies() } else { @now.board.guards() }
}

// Clicking another double picks it. Merging has its own buttons, so it can't happen by a slip.
pub fn click(cell: Cell) {
  if @movable.has(cell) {
    pick(if @clicked == cell { none } else { cell })
  } else if @offered.first_where(offer => offer.move.to == cell)?.move is some(move) {
    play(move)
  } else {
    pick(none)
  }
}

// A hint that's on its way would overrule this choice, so it's dropped. If no piece is up, then
// putting it down chooses nothing.
pub fn pick(cell: Cell?) {
  if cell is not none or @picked is not none { find_hint.stop() }
  @clicked = cell
  @portion = none
  @hint = none
}

pub fn set_portion(amount: Int?) {
  find_hint.stop()
  @portion = amount
  @hint = none
}

pub fn play(move: Move) {
  if @session.play(move) { finish_move(:person) }
}

pub fn play_computers_move(move: Move) {
  if not @session.play(move) {
    panic("the computer's move is for the board that's on the page")
  }

  finish_move(:computer)
}

fn finish_move(author: Author) {
  saves.keep_duel(@session, author)
  if @session.trial_won() is some(won) { saves.keep_pass(won) }
  find_hint.stop()
  @just_played = @current.turns.last()
  pick(none)
}

pub fn begin(setup: Setup, start: Start) {
  @session = Session.of(setup, start) else panic("a start that's refused isn't offered")
  saves.keep_duel(@session, :person)
  start_afresh()
}

pub fn arrange(setup: Setup, start: Start) {
  @session.arrange(setup, start)
  find_hint.stop()

  // The last move isn't played over again when its board comes back.
  @just_played = none
}

pub fn rearrange(change: Change) { @session.rearrange(change) }
pub fn stop_arranging() { @session.stop_arranging() }

pub fn begin_arranged() {
  finished = @draft else return
  start = finished.arrangement.start() else return
  saves.keep_own(finished.arrangement)
  begin(finished.setup, start)
}

pub fn begin_trial(trial: Trial) {
  @session.begin_trial(trial)
  start_afresh()
}

pub fn leave_trial() {
  @session.leave_trial()
  start_afresh()
}

pub fn take_back() {
  if not @can_take_back { return }
  @session.take_back()
  saves.keep_duel(@session, :person)
  start_afresh()
}

pub fn redo() {
  if not @can_redo { return }
  @session.redo()
  saves.keep_duel(@session, :person)
  start_afresh()
}

pub fn toggle_pause() { @session.toggle_pause() }

fn start_afresh() {
  find_hint.stop()
  @just_played = none
  computer.forget_verdict()
  pick(none)
}

pub action find_hint() {
  skip if running

  if not @is_persons_turn { return }
  move = (await thinker.consult(@now, :hard)).move()
  @clicked = move.from
  @portion = if move.kind is :split(part) { part } else { none }
  @hint = move
}
