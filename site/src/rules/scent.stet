// The hints that a stuck player can ask for.
import ./clue { Clue }
import ./game { Game }
import ./word { Word }

const most_scents = 3

// A few other hiding places. They're the ones that would leave her the most suspects after this
// dive, which isn't always best in the long run.
pub fn scents(game: Game) -> List<Word> {
  claim every scent in result { game.allows(scent) and scent != game.hidden }
  claim result.size == min(3, game.ways_out()) and result.all_distinct(it => it)

  // The best come first, and no word that's left out is better than one that's offered.
  claim every at in 1..result.size { cover(game, result[at - 1]) >= cover(game, result[at]) }
  claim every other in game.hiding_places() {
    other == game.hidden
      or result.has(other)
      or every scent in result { cover(game, scent) >= cover(game, other) }
  }

  others = game.hiding_places().filter(it => it != game.hidden)
  prove others.size == game.ways_out()
  prove others.all_distinct(it => it)
  ranked = others.sorted_by(it => -cover(game, it))
  prove ranked.all_distinct(it => it)
  prove every later in 0..ranked.size {
    every earlier in 0..later { cover(game, ranked[earlier]) >= cover(game, ranked[later]) }
  }

  ranked[..min(most_scents, ranked.size)]
}

// How many words she would still suspect after diving on `next`.
pub fn cover(game: Game, next: Word) -> Int {
  claim result == game.owl.count_after(Clue {
    letter: game.owl.target,
    places: next.places_of(game.owl.target),
  })

  game.owl.count_after(Clue(next, game.owl.target))
}
