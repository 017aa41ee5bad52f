// A few chimes, which are silent until the player turns them on.
import browser

pub type Chime = built | planted | harvested | alarm | triumph

// A browser allows sound only after a press, so this is made when the sound is first turned on.
var audio: AudioContext? = none
pub var is_on = false

pub fn toggle() {
  @is_on = not @is_on
  if @audio is none and window.supports("AudioContext") { @audio = AudioContext() }
  play(:planted)
}

// The notes are in hertz.
fn tune(chime: Chime) -> List<F64> {
  match chime {
    :built => [131.0, 196.0]
    :planted => [392.0]
    :harvested => [523.0, 659.0, 784.0]
    :alarm => [311.0, 220.0, 311.0, 220.0]
    :triumph => [262.0, 330.0, 392.0, 523.0, 659.0, 784.0, 1047.0]
  }
}

pub fn play(chime: Chime) {
  if not @is_on { return }
  context = @audio else return
  for beat, frequency in tune(chime) {
    start = context.current_time + 0.11 * F64(beat)
    tone = OscillatorNode(context, frequency: frequency, type: :triangle)
    volume = GainNode(context)
    volume.gain.set_value_at_time(0.12, start)
    volume.gain.exponential_ramp_to_value_at_time(0.001, start + 0.8)
    tone.connect(volume)
    volume.connect(context.destination)
    tone.start(start)
    tone.stop(start + 0.8)
  }
}
