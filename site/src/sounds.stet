// A tie creaks higher as it tightens, so that the player can hear how near it is to snapping.
import browser

pub var is_on = true

// A browser allows sound only after a click or a key press, so this is made for the first sound.
var audio: AudioContext? = none

pub fn toggle() { @is_on = not @is_on }

pub fn creak(percent_of_breaking: Int) {
  pitch = 130.0 + 4.5 * F64(percent_of_breaking)
  play(pitch, pitch * 0.85, 0.05, 0.06)
}

pub fn snap() {
  play(1900.0, 200.0, 0.07, 0.22)
  play(170.0, 60.0, 0.22, 0.25)
}

// A short tone that slides from one pitch to another as it dies away.
fn play(from: F64, to: F64, seconds: F64, loudness: F64) {
  if not @is_on { return }
  if @audio is none and window.supports("AudioContext") { @audio = AudioContext() }
  context = @audio else return

  // A touch doesn't count as a click until it's over, so the first pull leaves the sound on hold.
  if context.state != :running {
    wake(context)
    return
  }

  now = context.current_time
  tone = OscillatorNode(context, type: :triangle)
  tone.frequency.set_value_at_time(from, now)
  tone.frequency.exponential_ramp_to_value_at_time(to, now + seconds)
  volume = GainNode(context)
  volume.gain.set_value_at_time(loudness, now)
  volume.gain.exponential_ramp_to_value_at_time(0.001, now + seconds)
  tone.connect(volume)
  volume.connect(context.destination)
  tone.start(now)
  tone.stop(now + seconds)
}

action wake(context: AudioContext) {
  restart if running

  // If the browser refuses, the page just stays silent.
  await context.resume() catch _ {}
}
