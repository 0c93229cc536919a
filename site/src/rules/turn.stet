// An attempt as the player has it: with the word that's being spelled, and the owl on her way down.
import ./attempt { Attempt }
import ./clue { Clue }
import ./game { Dive }
import ./spelling { Spelling }
import ./word { Letter, Place, Word }

// The word that she's falling on, and what she'll be told when she strikes.
pub data Fall { carried: Word, answer: Clue }

// Other files can't write these fields, and every function here has to keep the claims.
pub type Turn {
  pub readonly attempt: Attempt,
  pub readonly spelling: Spelling,
  pub readonly falling: Fall?,
}
  // The word is fixed from when she starts to fall until she strikes, and so is her answer.
  claim if @falling is some(fall) {
    @spelling.word == fall.carried
      and fall.answer.letter == @attempt.game.owl.target
      and fall.answer.fits(fall.carried)
  }
  // She only falls on a word that may be carried.
  claim if @falling is some(fall) {
    not @attempt.game.is_caught() and @attempt.game.allows(fall.carried)
  }
  // The word that she carries off is the one that she caught.
  claim if @attempt.game.is_caught() { @spelling.word == @attempt.game.hidden }
  // Only her strike ends a fall or changes the game, and only a sniff is counted as one.
  claim every method except [strike] {
    identical(@attempt.game, old @attempt.game)
      and (old @falling is none or @falling == old @falling)
  }
  claim every method except [sniff] { @attempt.sniffs == old @attempt.sniffs }
  claim every method { identical(@attempt.night, old @attempt.night) }
  claim every method { @attempt.number == old @attempt.number }

pub fn Turn.new(take attempt: Attempt) -> Turn {
  claim identical(result.attempt, attempt) and result.falling is none
  claim result.spelling == Spelling { word: attempt.game.hidden }

  Turn { spelling: Spelling { word: attempt.game.hidden }, attempt, falling: none }
}

pub fn Turn.can_spell(self) -> Bool { not @attempt.game.is_caught() and @falling is none }

pub fn Turn.write(edit self, letter: Letter) {
  if @can_spell() { @spelling.write(letter) }
}

pub fn Turn.spell(edit self, whole: Word) {
  if @can_spell() { @spelling = Spelling { word: whole } }
}

pub fn Turn.erase(edit self) {
  if @can_spell() { @spelling.erase(@attempt.game.hidden) }
}

pub fn Turn.put_back(edit self) { @spell(@attempt.game.hidden) }

pub fn Turn.move_cursor(edit self, by_places: Int) { @spelling.move_cursor(by_places) }

pub fn Turn.point_at(edit self, place: Place) { @spelling.cursor = place }

// Returns false if no sniff can be made now. None is spent on a dive that has begun.
pub fn Turn.sniff(edit self) -> Bool {
  claim result == (old @falling is none and (old @attempt).can_sniff())
  claim @attempt.sniffs.size == old @attempt.sniffs.size + Int(result)

  @falling is none and @attempt.sniff()
}

// Starts her fall on the word that's being spelled, and returns what she'll be told. It's none if
// that word would be refused, or she's falling already.
pub fn Turn.fall(edit self) -> Clue? {
  claim (result is not none)
    == ((old self).can_spell() and @attempt.game.allows(old @spelling.word))
  claim if result is some(answer) {
    @falling == Fall { carried: old @spelling.word, answer }
  } else {
    identical(self, old self)
  }

  claim identical(@attempt, old @attempt)

  if @falling is not none or @attempt.game.refusal(@spelling.word) is not none { return none }
  answer = Clue(@spelling.word, @attempt.game.owl.target)
  @falling = Fall { carried: @spelling.word, answer }
  answer
}

// Ends her fall, if there is one, with the dive that it began.
pub fn Turn.strike(edit self) {
  // The panic that's allowed would take billions of words.
  claim never panics except [prelude.Slice.sum]
  claim if old @falling is some(fall) {
    @attempt.game.dives
      == old @attempt.game.dives + [
        Dive {
          carried: fall.carried,
          answer: fall.answer,
          suspects: @attempt.game.owl.suspects.size,
        },
      ]
  } else {
    identical(self, old self)
  }

  claim @falling is none
    and @spelling.word == old @spelling.word
    and @attempt.sniffs == old @attempt.sniffs

  fall = @falling.take() else return
  @attempt.dive(fall.carried) catch _ { panic("the word was allowed when she began to fall") }
  @spelling.cursor = 0
}
