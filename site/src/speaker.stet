// The page's sound. It's behind a port, so that a test can hear which notes are played.
import browser

pub port Speaker {
  play(hertz: F64, seconds: F64)
}

pub data WebAudio {}

pub WebAudio is Speaker {
  fn play(self, hertz: F64, seconds: F64) { sound_tone(hertz, seconds) }
}

// A browser allows sound only after a click or a key press, so this is made for the first note.
var audio: AudioContext? = none

fn sound_tone(hertz: F64, seconds: F64) {
  if @audio is none and window.supports("AudioContext") { @audio = AudioContext() }
  context = @audio else return
  now = context.current_time
  tone = OscillatorNode(context, frequency: hertz, type: :sawtooth)

  // A phone can't sound a bass note itself, so enough overtones are kept to give its pitch.
  mellow = BiquadFilterNode(context, type: :lowpass, frequency: 500.0 + 2.0 * hertz)
  volume = GainNode(context)
  volume.gain.set_value_at_time(0.0, now)
  volume.gain.linear_ramp_to_value_at_time(0.1, now + 0.04)
  volume.gain.linear_ramp_to_value_at_time(0.07, now + 0.7 * seconds)
  volume.gain.linear_ramp_to_value_at_time(0.0, now + seconds)

  tone.connect(mellow)
  mellow.connect(volume)
  volume.connect(context.destination)
  tone.start(now)
  tone.stop(now + seconds)
}
