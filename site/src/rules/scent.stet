// The hints that a stuck player can ask for.
import ./clue { Clue }
import ./game { Game }
import ./word { Word }

pub const sniffs_a_night = 3

const most_scents = 3

// A few other hiding places. They're the ones that would leave her the most suspects after this
// dive, which isn't always best in the long run.
pub fn scents(game: Game) -> List<Word> {
  claim every scent in result { game.allows(scent) and scent != game.hidden }

  var found = game.hiding_places().filter(it => it != game.hidden)
  found.sort_by(it => -game.owl.count_after(Clue(it, game.owl.target)))
  found.truncate(most_scents)
  found
}
