// A small bell for each glint. The notes climb as the picture fills in.
import browser
import storage
import ./saving/keys

live preference = storage.slot(keys.muted, false)
pub live is_muted = @preference.value

// A browser allows sound only after a click or a key press, so this is made for the first note.
var audio: AudioContext? = none

pub fn toggle() { @preference.set(not @is_muted) }

// Notes of a pentatonic scale sound well together, however many patches glint at once.
fn frequency(degree: Size) -> F64 {
  semitones = 12 * (degree / 5) + [0, 2, 4, 7, 9][degree % 5]
  329.63 * (F64(semitones) / 12.0).exp2()
}

expect frequency(0) == 329.63 and frequency(5) == 659.26

// `lit_count` includes the `new_count` that have just glinted.
pub fn ring_glints(lit_count: Int, new_count: Int) {
  for i in 0..new_count {
    ring(frequency(lit_count - new_count + i), 0.07 * F64(i), 1.6)
  }
}

pub fn ring_complete() {
  for i, degree in [0, 3, 5, 7, 10] { ring(frequency(degree), 0.35 + 0.11 * F64(i), 3.0) }
}

pub fn ring_burnt_out() { ring(123.47, 0.0, 0.9) }

fn ring(pitch: F64, delay: F64, seconds: F64) {
  if @is_muted or not window.supports("AudioContext") { return }
  if @audio is none { @audio = AudioContext() }
  context = @audio else return
  if context.state == :suspended { wake(context) }

  // A bell's overtone isn't a whole multiple of its note, and dies away sooner.
  start = context.current_time + delay
  sound(context, pitch, 0.09, start, start + seconds)
  sound(context, 2.76 * pitch, 0.02, start, start + seconds / 3.0)
}

// A context that was made in the middle of the very first touch starts out asleep.
action wake(context: AudioContext) {
  overlap if running

  await context.resume() catch _ { return }
}

fn sound(context: AudioContext, pitch: F64, loudness: F64, start: F64, end: F64) {
  tone = OscillatorNode(context, frequency: pitch)
  volume = GainNode(context)
  volume.gain.set_value_at_time(0.0001, start)
  volume.gain.exponential_ramp_to_value_at_time(loudness, start + 0.008)
  volume.gain.exponential_ramp_to_value_at_time(0.0001, end)
  tone.connect(volume)
  volume.connect(context.destination)
  tone.start(start)
  tone.stop(end)
}
