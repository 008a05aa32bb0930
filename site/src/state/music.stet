// The music box, which the crank plays.
import browser
import storage
import ../rules/tune
import ./crank
import ./game

const links_a_beat = 2.0

live setting = storage.slot("sound", true)
pub live is_on = @setting.value
live beat = (crank.travel / links_a_beat).floor().to_int_clamped()

// A browser allows sound only after a click or a key press, so this is made for the first note.
var audio: AudioContext? = none

pub fn toggle() { @setting.set(not @is_on) }

task play {
  run while @is_on and crank.travel > 0.0
  restart on @beat

  if not game.is_driven {
    pluck(130.0, 0.06)
  } else if tune.note(@beat, game.outcomes) is some(frequency) {
    pluck(frequency, 0.9)
  }
}

fn pluck(frequency: F64, seconds: F64) {
  if @audio is none and window.supports("AudioContext") { @audio = AudioContext() }
  context = @audio else return
  now = context.current_time
  tone = OscillatorNode(context, frequency: frequency, type: :triangle)
  volume = GainNode(context)
  volume.gain.set_value_at_time(0.07, now)
  volume.gain.exponential_ramp_to_value_at_time(0.001, now + seconds)
  tone.connect(volume)
  volume.connect(context.destination)
  tone.start(now)
  tone.stop(now + seconds)
}
