// The game in progress, and what the player can do to it.
import ./rules/clue { Clue }
import ./rules/game { Game }
import ./rules/lexicon { built_in }
import ./rules/spelling { Spelling }
import ./rules/word { Letter, Place, Word }

const first_word = Word.read("snowy") else panic("it has five letters")

pub var game = Game.begin(built_in, first_word) else panic("it's a built-in word")
pub var spelling = Spelling { word: first_word }

pub live refusal = @game.refusal(@spelling.word)

// What the owl would be told, if the word being spelled went into this dive.
pub live forecast: Clue? = if @refusal is none {
  Clue(@spelling.word, @game.owl.target)
} else {
  none
}

pub live can_spell = not @game.is_caught()

pub fn write(letter: Letter) {
  if @can_spell { @spelling.write(letter) }
}

pub fn erase() {
  if @can_spell { @spelling.erase(@game.hidden) }
}

pub fn move_cursor(by_places: Int) { @spelling.move_cursor(by_places) }

pub fn point_at(place: Place) { @spelling.cursor = place }

pub fn put_back() { @spelling = Spelling { word: @game.hidden } }

pub fn let_her_dive() {
  @game.dive(@spelling.word) catch _ { return }
  put_back()
}
