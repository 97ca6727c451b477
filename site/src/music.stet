// A few plucked notes for each move, on a five-note scale.
import browser
import ./game
import ./play/duel { Turn }
import ./rules/moves { Kind }

const middle_d = 293.66
const seconds_between_notes = 0.09

pub var is_on = false

// A browser only allows sound after a click, so this is made when the sound is turned on.
var audio: AudioContext? = none

pub fn toggle() {
  if @audio is none and window.supports("AudioContext") { @audio = AudioContext() }
  @is_on = not @is_on
  if @is_on { pluck([0, 7]) }
}

task accompany {
  restart on game.just_played

  if @is_on and game.just_played is some(turn) { pluck(tune(turn)) }
}

// Notes are counted in semitones from middle D.
fn tune(turn: Turn) -> List<Int> {
  match game.ending?.winner() {
    some(:monkey) => [0, 4, 7, 9, 12, 9, 12, 16, 19, 24]
    some(:heaven) => [0, -3, -5, -8, -12, -17]
    none if not turn.captives().is_empty() => [-12, 9, 4, -3]
    none => motif(turn.move.kind)
  }
}

table motif(kind: Kind) -> List<Int> {
  :leap     => [7, 12]
  :split(_) => [12, 16, 19]
  :merge    => [16, 12, 7]
  :gather   => [19, 16, 12, 7, 0]
  :push     => [-5, -12]
  :march    => [-12]
}

fn pluck(notes: [Int]) {
  context = @audio else return
  for i, note in notes {
    start = context.current_time + F64(i) * seconds_between_notes
    tone = OscillatorNode(context, frequency: middle_d * 2.0.pow(F64(note) / 12.0), type: :triangle)
    volume = GainNode(context)
    volume.gain.set_value_at_time(0.12, start)
    volume.gain.exponential_ramp_to_value_at_time(0.001, start + 0.7)
    tone.connect(volume)
    volume.connect(context.destination)
    tone.start(start)
    tone.stop(start + 0.7)
  }
}
