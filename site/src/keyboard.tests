import ./rules/game { Game }
import ./rules/helpers { game_of, small_lexicon }

// What each key should show, going by the word and by what another dive would do.
fn true_standing(game: Game, letter: Letter) -> Standing {
  if game.dives.any(it => it.answer.letter == letter) {
    return if game.hidden.letters.has(letter) { :found } else { :missed }
  }

  var later = copy game
  later.dive(game.hidden) catch _ { return :untested }
  if later.dives.last()?.answer.letter == letter { :shadowed } else { :untested }
}

test "at any point of any game, each key shows what she found, missed or will test next" (
  first: u8,
  choices: List<u8>,
) {
  words = small_lexicon().words
  var game = game_of(small_lexicon(), words[Int(first) % words.size].text())
  for choice in choices {
    for letter in u8('a')..=u8('z') {
      expect standing_of(game.owl, letter) == true_standing(game, letter)
    }

    if game.is_caught() { break }
    open = game.hiding_places()
    game.dive(open[Int(choice) % open.size])
  }
}
