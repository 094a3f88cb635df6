// The workshop's few sounds, which are made from plain tones.
import browser
import storage

live muting = storage.slot("muted", false)
pub live is_muted = @muting.value

// A browser allows sound only after a click or a key press, so this is made for the first tone.
var audio: AudioContext? = none

pub fn toggle() { @muting.set(not @is_muted) }

pub fn snip() {
  for delay in [0.0, 0.07] { play(3200.0, 1500.0, 0.035, delay: delay, volume: 0.06) }
}

pub fn drip() { play(520.0, 1250.0, 0.12) }
pub fn splash() { play(420.0, 170.0, 0.2) }

// One rising note for each star.
pub fn chime(stars: Int) {
  for note, pitch in [784.0, 987.8, 1174.7] {
    if note < stars { play(pitch, pitch, 0.9, delay: F64(note) * 0.12) }
  }
}

// Plays a tone that slides from one pitch to another as it fades.
fn play(from: F64, to: F64, seconds: F64, delay: F64 = 0.0, volume: F64 = 0.12) {
  if @is_muted { return }
  if @audio is none and window.supports("AudioContext") { @audio = AudioContext() }
  context = @audio else return
  start = context.current_time + delay
  tone = OscillatorNode(context, type: :sine)
  tone.frequency.set_value_at_time(from, start)
  tone.frequency.exponential_ramp_to_value_at_time(to, start + seconds)
  fade = GainNode(context)
  fade.gain.set_value_at_time(volume, start)
  fade.gain.exponential_ramp_to_value_at_time(0.001, start + seconds)
  tone.connect(fade)
  fade.connect(context.destination)
  tone.start(start)
  tone.stop(start + seconds)
}
