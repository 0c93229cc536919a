import ./rules/helpers { spelled }

expect [words(1), words(2), words(4345)] == ["1 word", "2 words", "4,345 words"]
expect places(Clue(spelled("snowy"), 's')) == "place 1"
expect places(Clue(spelled("sleet"), 'e')) == "places 3 and 4"
expect places(Clue(spelled("geese"), 'e')) == "places 2, 3 and 5"

expect route(["shows", "slows", "slows", "slots", "slots", "slots"].map(spelled))
  == "SHOWS → SLOWS ×2 → SLOTS ×3"
