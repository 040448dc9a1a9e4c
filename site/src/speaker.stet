// The browser's audio. It's behind a port so that a test can listen in.
import browser

pub port Speaker {
  // The tone begins after `delay` seconds.
  play(frequency: F64, delay: F64, loudness: F64)

  // Ends every tone, including those that haven't begun.
  hush()
}

pub data BrowserSpeaker {}

pub BrowserSpeaker is Speaker {
  fn play(self, frequency: F64, delay: F64, loudness: F64) { play_tone(frequency, delay, loudness) }

  fn hush(self) { unplug() }
}

// A browser allows sound only after a click or a key press, so this is made for the first note.
var audio: AudioContext? = none

// Every tone goes through this, so unplugging it silences them all.
var mixer: GainNode? = none

fn plug_in(context: AudioContext) -> GainNode {
  if @mixer is some(node) { return node }
  node = GainNode(context)
  node.connect(context.destination)
  @mixer = node
  node
}

fn unplug() {
  if @mixer.take() is some(node) { node.disconnect() }
}

fn play_tone(frequency: F64, delay: F64, loudness: F64) {
  if @audio is none and window.supports("AudioContext") { @audio = AudioContext() }
  context = @audio else return
  start = context.current_time + delay
  tone = OscillatorNode(context, frequency: frequency, type: :sine)
  volume = GainNode(context, gain: 0.0)
  volume.gain.set_value_at_time(0.0, start)
  volume.gain.linear_ramp_to_value_at_time(loudness, start + 0.015)
  volume.gain.exponential_ramp_to_value_at_time(0.0005, start + 1.3)
  tone.connect(volume)
  volume.connect(plug_in(context))
  tone.start(start)
  tone.stop(start + 1.3)
}
