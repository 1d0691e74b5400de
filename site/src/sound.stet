// A few soft sounds, made on the spot.
import browser
import storage
import ./game { Move }
import ./wall { Wall }

live muted = storage.slot("lattice-wall-muted", false)
pub live is_muted = @muted.value

// A browser allows sound only after a click or a key press, so this is made for the first note.
var audio: AudioContext? = none

pub fn toggle() { @muted.set(not @is_muted) }

// The click is higher the further clockwise the strip has turned.
pub fn notch(angle: Int) { pluck(520 * (F64(angle) / 24).exp2(), seconds: 0.06) }

// `wall` is as the move has left it.
pub fn made(move: Move, wall: Wall) {
  match move {
    :swing(strip, _) => notch(wall.angles[strip])
    :shift(_, _) => pluck(260, seconds: 0.14)
  }
}

pub fn refusal() { pluck(98, seconds: 0.2) }

// It's a rising pentatonic run.
pub fn finish() {
  for beat, hertz in [293.7, 349.2, 392.0, 440.0, 587.3] {
    pluck(hertz, seconds: 0.9, delay: 0.15 + 0.11 * F64(beat))
  }
}

fn pluck(hertz: F64, seconds: F64, delay: F64 = 0.0) {
  if @is_muted { return }
  if @audio is none and window.supports("AudioContext") { @audio = AudioContext() }
  context = @audio else return
  start = context.current_time + delay
  tone = OscillatorNode(context, frequency: hertz, type: :triangle)
  volume = GainNode(context)
  volume.gain.set_value_at_time(0.14, start)
  volume.gain.exponential_ramp_to_value_at_time(0.001, start + seconds)
  tone.connect(volume)
  volume.connect(context.destination)
  tone.start(start)
  tone.stop(start + seconds)
}
