// The clack of doors and a closing chime, both made on the spot.
import browser
import ./preferences

// Every note goes through this, so that a test can listen.
pub port Speaker {
  play(frequency: F64, seconds: F64, delay: F64)

  // Silences the notes that are ringing, and those whose delay isn't over.
  hush()
}

// A browser allows sound only after a click or a key press, so this is made for the first note.
var audio: AudioContext? = none

// The notes since the last hush all pass through this.
var output: GainNode? = none

pub data WebAudio {}

pub WebAudio is Speaker {
  fn play(self, frequency: F64, seconds: F64, delay: F64) {
    if sounds.audio is none and window.supports("AudioContext") { sounds.audio = AudioContext() }
    context = sounds.audio else return
    mixer = sounds.output else GainNode(context)
    mixer.connect(context.destination)
    sounds.output = mixer
    start = context.current_time + delay
    tone = OscillatorNode(context, frequency: frequency, type: :triangle)
    volume = GainNode(context)
    volume.gain.set_value_at_time(0.09, start)
    volume.gain.exponential_ramp_to_value_at_time(0.001, start + seconds)
    tone.connect(volume)
    volume.connect(mixer)
    tone.start(start)
    tone.stop(start + seconds)
  }

  fn hush(self) {
    if sounds.output.take() is some(mixer) { mixer.disconnect() }
  }
}

// The chime's notes are all sent at once, so some would still be to come.
task hush_when_off {
  run while not preferences.has_sound

  Speaker.hush()
}

fn strike(frequency: F64, seconds: F64, delay: F64 = 0.0) {
  if not preferences.has_sound { return }
  Speaker.play(frequency, seconds, delay)
}

const clack_seconds = 0.09

// Two tones that are out of tune sound like metal. The pitch rises with the number of open doors.
pub fn clack(open_doors: Int) {
  pitch = 160.0 + 4.0 * F64(open_doors)
  strike(pitch, clack_seconds)
  strike(pitch * 2.76, 0.05)
}

// This waits out a clack, since it may be sent together with the winning move's.
pub fn chime() {
  for index, note in [523.25, 659.25, 783.99, 1046.5] {
    strike(note, 0.9, delay: clack_seconds + 0.11 * F64(index))
  }
}
