// The sound of popping.
import browser

// A test can't hear the browser, so it listens at this port.
pub port Speaker {
  start_note()
}

pub fn pop() { Speaker.start_note() }

pub data BrowserSpeaker {}

pub BrowserSpeaker is Speaker {
  fn start_note(self) { start_browser_note() }
}

// A browser allows sound only after a click or a key press, so this is made for the first pop.
var audio: AudioContext? = none

// A pop is a very short note whose pitch falls steeply.
fn start_browser_note() {
  if @audio is none and window.supports("AudioContext") { @audio = AudioContext() }
  context = @audio else return
  start = context.current_time + F64(Random.below(16)) / 1000.0
  tone = OscillatorNode(context, type: :triangle)
  tone.frequency.set_value_at_time(F64(700 + Random.below(1100)), start)
  tone.frequency.exponential_ramp_to_value_at_time(110, start + 0.03)
  volume = GainNode(context)
  volume.gain.set_value_at_time(0.16, start)
  volume.gain.exponential_ramp_to_value_at_time(0.001, start + 0.05)
  tone.connect(volume)
  volume.connect(context.destination)
  tone.start(start)
  tone.stop(start + 0.05)
}
