// The browser's sound. It's behind a port so that a test can listen.
import browser

// A tone that glides from one pitch to another, and fades. Its times are in seconds.
pub data Tone { from: F64, to: F64, seconds: F64, volume: F64, delay: F64 = 0.0 }

pub port Speaker {
  // A browser allows sound only after a click, a tap or a key press. A drag by a finger isn't one.
  is_allowed() -> Bool
  play(tone: Tone)
}

// This is made for the first tone.
var audio: AudioContext? = none

pub data WebAudio {}

pub WebAudio is Speaker {
  fn is_allowed(self) -> Bool {
    not navigator.supports("userActivation") or navigator.user_activation.has_been_active
  }

  fn play(self, tone: Tone) {
    if speaker.audio is none and window.supports("AudioContext") { speaker.audio = AudioContext() }
    context = speaker.audio else return
    start = context.current_time + tone.delay
    end = start + tone.seconds
    (source, level) = (OscillatorNode(context), GainNode(context, gain: 0))
    source.frequency.set_value_at_time(tone.from, start)
    source.frequency.exponential_ramp_to_value_at_time(tone.to, end)
    level.gain.set_value_at_time(0, start)
    level.gain.linear_ramp_to_value_at_time(tone.volume, start + 0.015)
    level.gain.exponential_ramp_to_value_at_time(0.001, end)
    source.connect(level)
    level.connect(context.destination)
    source.start(start)
    source.stop(end)
  }
}
