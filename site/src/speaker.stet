// Plays plain tones. It's a port so that tests can hear what's played.
import browser

// A tone that slides from one frequency to another, in hertz, as it fades.
pub data Note { from: F64, to: F64, delay: F64 = 0.0, seconds: F64, volume: F64 }

pub port Speaker {
  play(notes: [Note])
}

// A browser allows sound only after a click or a key press, so this waits for the first note.
var audio: AudioContext? = none

pub data WebAudio {}

pub WebAudio is Speaker {
  fn play(self, notes: [Note]) { play_all(notes) }
}

fn play_all(notes: [Note]) {
  if @audio is none and window.supports("AudioContext") { @audio = AudioContext() }
  context = @audio else return
  for note in notes { schedule(context, note) }
}

fn schedule(context: AudioContext, note: Note) {
  start = context.current_time + note.delay
  end = start + note.seconds
  tone = OscillatorNode(context)
  tone.frequency.set_value_at_time(note.from, start)
  tone.frequency.exponential_ramp_to_value_at_time(note.to, end)

  // A tone that began at full volume would click.
  volume = GainNode(context, gain: 0)
  volume.gain.set_value_at_time(0, start)
  volume.gain.linear_ramp_to_value_at_time(note.volume, start + 0.02)
  volume.gain.exponential_ramp_to_value_at_time(0.001, end)

  tone.connect(volume)
  volume.connect(context.destination)
  tone.start(start)
  tone.stop(end)
}
