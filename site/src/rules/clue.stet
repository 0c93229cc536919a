// What the owl learns from testing one letter.
import ./word { Letter, Place, Places, Word, includes, word_size }

// Every place where the letter is. A miss is a clue with no places.
pub data Clue { letter: Letter, places: Places }

// The true answer, when `letter` is tested on `hidden`.
pub fn Clue.new(hidden: Word, letter: Letter) -> Clue {
  claim result.letter == letter and result.fits(hidden)

  Clue { letter, places: hidden.places_of(letter) }
}

pub fn Clue.is_hit(self) -> Bool { @places != 0 }

pub fn Clue.is_at(self, place: Place) -> Bool { includes(@places, place) }

// A word fits if it has the letter in every place where it was found, and in no other.
pub fn Clue.fits(self, candidate: Word) -> Bool {
  claim result
    == every place in 0..word_size { (candidate.letters[place] == @letter) == @is_at(place) }

  candidate.places_of(@letter) == @places
}

pub fn fits_all(clues: [Clue], candidate: Word) -> Bool {
  claim result == every given in clues { given.fits(candidate) }

  clues.all(given => given.fits(candidate))
}
