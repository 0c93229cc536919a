import ./helpers { game_of, lexicon_of, small_lexicon, spelled, spellings }
import ./lexicon { built_in }

// Tries every word of the lexicon before every dive.
fn longest_by_trying(game: Game) -> Int {
  var longest = game.dives.size
  for candidate in game.owl.lexicon.words {
    var next = copy game
    next.dive(candidate) catch _ { continue }
    longest = max(longest, longest_by_trying(next))
  }

  longest
}

test "each hiding place lasts as long as trying every game says" {
  start = small_lexicon().words[each(0..29)]
  opening = game_of(small_lexicon(), start.text())
  for place in ranked_places(opening.owl.suspects, start, 0) {
    var game = copy opening
    game.dive(place.word)
    expect place.lasts == longest_by_trying(game)
  }

  expect best_route(opening).size == longest_by_trying(opening)
}

test "looking back shows where a longer game was given up" {
  opening = game_of(lexicon_of("light might night right snowy"), "night")
  var game = copy opening
  game.dive(spelled("right"))  // She tries N.
  game.dive(spelled("light"))  // She tries L.
  review = look_back(game)
  expect review.map(it => (it.best(), it.taken())) == [(3, 3), (3, 2)]
  expect spellings(review[0].out_of_reach) == "SNOWY"
  expect review[1].places.map(it => "{it.word.text()} {it.lasts}")
    == ["MIGHT 3", "RIGHT 3", "LIGHT 2"]
}

test "the review lists what was open at the time, on a dark night or a moonlit one" (
  first: u8,
  is_moonlit: Bool,
  choices: List<u8>,
) {
  start = small_lexicon().words[Int(first) % 29]
  known: List<Clue> = if is_moonlit { [Clue(start, 'l')] } else { [] }
  var game = Game.begin(small_lexicon(), start, known) else panic("the clue is true")
  var seen = List<(List<Word>, Int)>()
  for choice in choices {
    if game.is_caught() { break }
    open = game.hiding_places()
    seen.push((open.sorted(), game.owl.suspects.size - open.size))
    game.dive(open[Int(choice) % open.size])
  }

  listed = look_back(game).map(it => {
    (it.places_by_length().values().flat_map(group => group).sorted(), it.out_of_reach.size)
  })

  expect listed == seen
}

// These lengths come from a separate solver, which was written in Python.
test "the longest games among the built-in words" {
  expect best_route(game_of(built_in, "snowy")).size == 16
  expect best_route(game_of(built_in, "event")).size == 9
}
