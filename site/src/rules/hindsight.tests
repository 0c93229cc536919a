import ./helpers { game_of, lexicon_of, small_lexicon, spelled, spellings }
import ./lexicon { built_in }

// Tries every word of the lexicon before every dive.
fn longest_by_trying(game: Game) -> Int {
  var longest = game.dives.size
  for candidate in game.owl.lexicon.words {
    var next = copy game
    next.dive(candidate) catch _ { continue }
    longest = max(longest, longest_by_trying(next))
  }

  longest
}

test "each hiding place lasts as long as trying every game says" {
  start = small_lexicon().words[each(0..29)]
  opening = game_of(small_lexicon(), start.text())
  for place in ranked_places(opening) {
    var game = copy opening
    game.dive(place.word)
    expect place.lasts == longest_by_trying(game)
  }

  expect best_route(opening).size == longest_by_trying(opening)
}

test "looking back shows where a longer game was given up" {
  opening = game_of(lexicon_of("light might night right snowy"), "night")
  var game = copy opening
  game.dive(spelled("right"))  // She tries N.
  game.dive(spelled("light"))  // She tries L.
  review = look_back(opening, game.dives)
  expect review.map(it => (it.best(), it.taken())) == [(3, 3), (3, 2)]
  expect spellings(review[0].out_of_reach) == "SNOWY"
  expect review[1].places.map(it => "{it.word.text()} {it.lasts}")
    == ["MIGHT 3", "RIGHT 3", "LIGHT 2"]
}

// These lengths come from a separate solver, which was written in Python.
test "the longest games among the built-in words" {
  expect best_route(game_of(built_in, "snowy")).size == 16
  expect best_route(game_of(built_in, "event")).size == 9
}
