// All that's being played: a full duel, perhaps a trial that has interrupted it, and perhaps a
// new duel that's being arranged while both wait.
import json { Json }
import ../rules/moves { Move }
import ../rules/position { opening }
import ../rules/start { Start }
import ../search/rival { Level }
import ./arrangement { Arrangement, Change }
import ./duel { Duel, Seat, plays }
import ./trials { Trial }

part saved, proofs/session

pub data Setup { seat: Seat = :monkey, level: Level = :easy }

// All that belongs to the duel proper, and that has to wait for a trial or an arranging.
pub data FullDuel { setup: Setup, start: Start, duel: Duel, is_paused: Bool = false }
pub data Attempt { trial: Trial, duel: Duel }
pub data Draft { setup: Setup, arrangement: Arrangement }

pub type Session {
  pub readonly full: FullDuel,
  pub readonly attempt: Attempt? = none,
  pub readonly draft: Draft? = none,
}
  // The start wasn't refused, and the full duel began there.
  claim @full.start.position() == @full.duel.position_after(0)
  // While there's something to redo, it's a person's move.
  claim @full.duel.waits_for(@full.setup.seat)
  claim if @attempt is some(attempt) { attempt.duel.waits_for(seat_in(attempt.trial)) }
  // Nothing that's done in a trial touches the duel that's waiting.
  claim every method {
    if old @attempt is not none or @attempt is not none { @full == old @full }
  }
  // Nothing that's done while arranging touches the duel, the trial or what can be redone in them.
  claim every method {
    if old @draft is not none or @draft is not none {
      @full == old @full and @attempt == old @attempt
    }
  }

// A duel in The Ring, with its own odds.
pub fn Session.new(setup: Setup) -> Session {
  claim result.is_fresh(setup, Start {})

  prove Start {}.position() == opening
  Session { full: FullDuel { setup, start: Start {}, duel: Duel(opening) } }
}

// This is none for a start that's refused.
pub fn Session.of(setup: Setup, take start: Start) -> Session? {
  claim (result is none) == (start.position() is none)
  claim if result is some(begun) { begun.is_fresh(setup, start) }

  first = try start.position()
  Session { full: FullDuel { setup, start, duel: Duel(first) } }
}

spec fn Session.is_fresh(self, setup: Setup, start: Start) -> Bool {
  @full.setup == setup
    and @full.start == start
    and @attempt is none
    and @draft is none
    and not @full.is_paused
    and @full.duel.turns.is_empty()
    and not @full.duel.can_redo()
}

// The duel that's on the board, which is the trial's if there is one.
pub fn Session.current(self) -> Duel { @attempt?.duel else @full.duel }

// The players of what's on the board. A trial is played against the best defense.
pub fn Session.board_setup(self) -> Setup {
  trial = @attempt?.trial else return @full.setup
  Setup { seat: seat_in(trial), level: :hard }
}

fn seat_in(trial: Trial) -> Seat {
  if trial.start().turn == :monkey { :monkey } else { :heaven }
}

pub fn Session.trial_won(self) -> Trial? {
  Attempt { trial, duel } = try @attempt
  if duel.position.ending()?.winner() == trial.start().turn { trial } else { none }
}

// Whether what's on the board is paused, which a trial never is.
pub fn Session.is_paused(self) -> Bool { @full.is_paused and @attempt is none }

pub fn Session.toggle_pause(edit self) {
  if @attempt is none and @draft is none { @full.is_paused = not @full.is_paused }
}

// Whether a new duel would replace one that isn't over, and that a person has moves in.
pub fn Session.has_unfinished_duel(self) -> Bool {
  @full.duel.position.ending() is none
    and (@full.duel.can_take_back(@full.setup.seat) or @full.duel.can_redo())
}

// The position on the board, as the start of a new duel.
pub fn Session.start_from_here(self) -> Start? {
  spec shown = @current()
  claim (result is none) == (shown.turns.is_empty() or shown.position.ending() is not none)

  // The new duel isn't refused, and has the same pieces, tally, side to move and allowed moves.
  claim if result is some(here) {
    every setup: Setup {
      Session.of(setup, here)?.full.duel.position == shown.position
    }
  }

  claim never panics

  current = @current()
  if current.turns.is_empty() { return none }

  // A move led here, so Heaven is awake.
  spec last = current.turns[current.turns.size - 1]
  prove last.before.after(last.move) == current.position
  Start.at(current.position)
}

pub fn Session.begin_trial(edit self, trial: Trial) {
  if @draft is not none { return }
  proof trials.starts_playable(trial)
  @attempt = Attempt { trial, duel: Duel(trial.start()) }
}

pub fn Session.leave_trial(edit self) {
  if @draft is none { @attempt = none }
}

pub fn Session.arrange(edit self, setup: Setup, start: Start) {
  @draft = Draft { setup, arrangement: Arrangement.of(start) }
}

pub fn Session.rearrange(edit self, change: Change) {
  if edit @draft is some(draft) { draft.arrangement.apply(change) }
}

pub fn Session.stop_arranging(edit self) { @draft = none }

pub fn Session.play(edit self, move: Move) -> Bool {
  claim result == (old @draft is none and (old @current()).position.allows(move))
  claim if result { @current().continues(old @current(), move) } else { identical(self, old self) }
  claim @board_setup() == old @board_setup() and @attempt?.trial == (old @attempt)?.trial
  claim never panics

  if @draft is not none { return false }
  if edit @attempt is some(attempt) { attempt.duel.play(move) } else { @full.duel.play(move) }
}

pub fn Session.take_back(edit self) {
  spec person = (old @board_setup()).seat
  claim if old @draft is none and (old @current()).can_take_back(person) {
    @current().undoes(old @current(), person)
  } else {
    identical(self, old self)
  }

  claim @board_setup() == old @board_setup() and @attempt?.trial == (old @attempt)?.trial
  claim never panics

  if @draft is not none { return }
  seat = @board_setup().seat
  if edit @attempt is some(attempt) {
    attempt.duel.take_back(seat)
  } else {
    @full.duel.take_back(seat)
  }
}

pub fn Session.redo(edit self) {
  claim if old @draft is none and (old @current()).can_redo() {
    (old @current()).undoes(@current(), @board_setup().seat)
  } else {
    identical(self, old self)
  }

  claim @board_setup() == old @board_setup() and @attempt?.trial == (old @attempt)?.trial
  claim never panics

  if @draft is not none { return }
  seat = @board_setup().seat
  if edit @attempt is some(attempt) { attempt.duel.redo(seat) } else { @full.duel.redo(seat) }
}
