// What a dive sounds like. The page is silent until the player turns the sound on.
import storage
import ./rules/clue { Clue }
import ./scene/motion { fall_seconds }
import ./speaker { Note, Speaker }

live setting = storage.slot("sound", false)
pub live is_on = @setting.value

pub fn toggle() {
  @setting.set(not @is_on)
  sound(hoot)
}

const whistle: List<Note> = [Note { from: 1100.0, to: 240.0, seconds: fall_seconds, volume: 0.05 }]
const thump = Note { from: 130.0, to: 45.0, seconds: 0.25, volume: 0.4 }

const squeak: List<Note> = [
  Note { from: 1300.0, to: 1700.0, delay: 0.2, seconds: 0.1, volume: 0.06 },
  Note { from: 1500.0, to: 2100.0, delay: 0.33, seconds: 0.14, volume: 0.06 },
]

const chime: List<Note> = [Note { from: 659.0, to: 659.0, delay: 0.1, seconds: 0.9, volume: 0.12 }]

const hoot: List<Note> = [
  Note { from: 392.0, to: 370.0, delay: 0.2, seconds: 0.3, volume: 0.2 },
  Note { from: 392.0, to: 311.0, delay: 0.55, seconds: 0.9, volume: 0.2 },
]

pub fn fall() { sound(whistle) }

pub fn strike(answer: Clue, is_caught: Bool) {
  outcome = if is_caught { hoot } else if answer.is_hit() { chime } else { squeak }
  sound(outcome + [thump])
}

fn sound(notes: [Note]) {
  if @is_on { Speaker.play(notes) }
}
