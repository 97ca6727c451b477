// The computer's turn.
import ../game
import ../search/rival { Verdict }
import ../thinker

// The computer waits this long before it thinks, so that the last move can be seen.
const delay = 700ms
const delay_after_capture = 1800ms

// What its search found, on its last move.
pub var last_verdict: Verdict? = none

pub fn forget_verdict() { @last_verdict = none }

// This starts over whenever the duel changes, so a move is never made on a board it wasn't meant
// for.
task take_turn {
  run while game.is_computers_turn and not game.is_paused and not game.is_arranging
  restart on game.current, game.board_setup

  is_after_capture = game.just_played is some(turn) and not turn.captives().is_empty()
  await sleep(if is_after_capture { delay_after_capture } else { delay })
  verdict = await thinker.consult(game.now, game.board_setup.level)
  @last_verdict = verdict
  game.play_computers_move(verdict.move())
}
