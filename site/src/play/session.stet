// All that's being played: a full duel, and perhaps a trial that has interrupted it.
import json { Json }
import ../rules/moves { Move }
import ../rules/position { opening }
import ../search/rival { Level }
import ./duel { Duel, Seat }
import ./trials { Trial }

pub data Setup { seat: Seat = :monkey, level: Level = :easy }
pub data Attempt { trial: Trial, duel: Duel }
pub data Session { chosen: Setup, full_duel: Duel, attempt: Attempt? = none }

pub fn Session.new(chosen: Setup) -> Session { Session { chosen, full_duel: Duel(opening) } }

pub fn Session.current(self) -> Duel { @attempt?.duel else @full_duel }

// A trial is played against the best defense.
pub fn Session.setup(self) -> Setup {
  trial = @attempt?.trial else return @chosen
  Setup { seat: if trial.start().turn == :monkey { :monkey } else { :heaven }, level: :hard }
}

pub fn Session.trial_won(self) -> Trial? {
  Attempt { trial, duel } = try @attempt
  if duel.position.ending()?.winner() == trial.start().turn { trial } else { none }
}

pub fn Session.begin_trial(edit self, trial: Trial) {
  proof trials.starts_playable(trial)
  @attempt = Attempt { trial, duel: Duel(trial.start()) }
}

pub fn Session.play(edit self, move: Move) -> Bool {
  if edit @attempt is some(attempt) { attempt.duel.play(move) } else { @full_duel.play(move) }
}

pub fn Session.take_back(edit self) {
  seat = @setup().seat
  if edit @attempt is some(attempt) {
    attempt.duel.take_back(seat)
  } else {
    @full_duel.take_back(seat)
  }
}

// A duel is saved as its moves, so no saved text can put a position on the board that the rules
// couldn't reach.
pub data Saved { setup: Setup = Setup {}, moves: List<Move> = [] }
Saved is Json
Setup is Json

pub fn Session.to_saved(self) -> Saved {
  Saved { setup: @chosen, moves: @full_duel.turns.map(turn => turn.move) }
}

// Replays the moves as far as they're allowed.
pub fn Saved.restore(self) -> Session {
  var restored = Session(@setup)
  for move in @moves {
    if not restored.play(move) { break }
  }

  restored
}
