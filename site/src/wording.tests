import ./rules/entry { Entry }
import ./rules/helpers { game_of, lexicon_of, night_of, spelled }
import ./rules/logbook { best_to_compare }

expect [words(1), words(2), words(4345)] == ["1 word", "2 words", "4,345 words"]
expect places(Clue(spelled("snowy"), 's')) == "place 1"
expect places(Clue(spelled("sleet"), 'e')) == "places 3 and 4"
expect places(Clue(spelled("geese"), 'e')) == "places 2, 3 and 5"

expect route(["shows", "slows", "slows", "slots", "slots", "slots"].map(spelled))
  == "SHOWS → SLOWS ×2 → SLOTS ×3"

// What the review of a game of four dives says, on a night that allows 11.
fn compared_with(bare_best: Int) -> Text {
  comparison(4, 11, best_to_compare(Entry { bare_best }, night_of("frost-r"), 11))
}

test "a saved best score isn't shown if no game could have lasted that long" {
  expect compared_with(11) == "Your best is 11, and the longest possible was 11."
  expect compared_with(each(4, 12, 999)) == "The longest possible was 11."
}

test "once she has caught the word, the verdict names it and not the first one" {
  var game = game_of(lexicon_of("light might night"), "night")
  game.dive(spelled("light"))
  expect verdict(game, spelled("might")) == "She knows that it's LIGHT."
}
