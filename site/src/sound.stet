// The band's part, played on a synthesizer.
import browser
import storage
import rules/balloon { Card }
import rules/lawn { Ending }

// A browser allows sound only after a click or a key press, so this is made for the first note.
var audio: AudioContext? = none

live switch = storage.slot("sound", true)

pub live is_on = @switch.value

pub fn toggle() { @switch.set(not @is_on) }

// A bigger card climbs further up the scale.
pub fn burner(card: Card) {
  play([0, 2, 4, 7, 9, 12][..card].map(pitch => (pitch, 0.07)))
}

// There's a step for each space.
pub fn footsteps(spaces: Card) {
  play(List.filled_by(spaces, step => (if step % 2 == 0 { -12 } else { -17 }, 0.12)))
}

pub fn finale(ending: Ending) {
  if ending == :grass {
    play([(7, 0.4), (12, 0.3), (12, 0.1), (12, 0.7), (7, 0.4), (14, 0.3), (11, 0.1), (12, 0.9)])
  } else {
    play([(-2, 0.3), (-3, 0.3), (-4, 0.3), (-5, 1.0)])
  }
}

// Each note is a pitch, in semitones from middle C, and a length in seconds.
fn play(notes: [(Int, F64)]) {
  if not @is_on { return }
  if @audio is none and window.supports("AudioContext") { @audio = AudioContext() }
  context = @audio else return
  var start = context.current_time
  for (pitch, seconds) in notes {
    tone = OscillatorNode(context, frequency: 261.63, detune: 100.0 * F64(pitch), type: :triangle)
    volume = GainNode(context)
    volume.gain.set_value_at_time(0.14, start)
    volume.gain.exponential_ramp_to_value_at_time(0.001, start + 2.0 * seconds)
    tone.connect(volume)
    volume.connect(context.destination)
    tone.start(start)
    tone.stop(start + 2.0 * seconds)
    start += seconds
  }
}
