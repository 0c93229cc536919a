// The word that the player is spelling out, before it's carried into a dive.
import ./word { Letter, Place, Word, word_size }

// `cursor` is the place that the next letter goes in.
pub data Spelling { word: Word, cursor: Place = 0 }

// The cursor wraps around, so that whole words can be typed one after another.
pub fn Spelling.move_cursor(edit self, by_places: Int) {
  @cursor = (@cursor + by_places).floor_mod(word_size)
}

pub fn Spelling.write(edit self, letter: Letter) {
  @word.letters[@cursor] = letter
  @move_cursor(1)
}

// A place can't be empty, so erasing steps back and restores the letter that `original` has there.
pub fn Spelling.erase(edit self, original: Word) {
  @move_cursor(-1)
  @word.letters[@cursor] = original.letters[@cursor]
}
