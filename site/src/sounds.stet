// The clack of doors and a closing chime, both made on the spot.
import browser
import ./preferences

// Every note goes through this, so that a test can listen.
pub port Speaker {
  play(frequency: F64, seconds: F64, delay: F64)
}

// A browser allows sound only after a click or a key press, so this is made for the first note.
var audio: AudioContext? = none

pub data WebAudio {}

pub WebAudio is Speaker {
  fn play(self, frequency: F64, seconds: F64, delay: F64) {
    if sounds.audio is none and window.supports("AudioContext") { sounds.audio = AudioContext() }
    context = sounds.audio else return
    start = context.current_time + delay
    tone = OscillatorNode(context, frequency: frequency, type: :triangle)
    volume = GainNode(context)
    volume.gain.set_value_at_time(0.09, start)
    volume.gain.exponential_ramp_to_value_at_time(0.001, start + seconds)
    tone.connect(volume)
    volume.connect(context.destination)
    tone.start(start)
    tone.stop(start + seconds)
  }
}

fn strike(frequency: F64, seconds: F64, delay: F64 = 0.0) {
  if not preferences.has_sound { return }
  Speaker.play(frequency, seconds, delay)
}

// Two tones that are out of tune sound like metal. The pitch rises with the number of open doors.
pub fn clack(open_doors: Int) {
  pitch = 160.0 + 4.0 * F64(open_doors)
  strike(pitch, 0.09)
  strike(pitch * 2.76, 0.05)
}

pub fn chime() {
  for index, note in [523.25, 659.25, 783.99, 1046.5] {
    strike(note, 0.9, delay: 0.11 * F64(index))
  }
}
