import ./helpers { lexicon_of, spelled, spellings }
import ./lexicon { built_in }

test "she crosses off the words that don't fit, and aims again" {
  var owl = Owl(lexicon_of("light might night sight snowy"), [])
  expect spellings(owl.ruled_out_by(Clue(spelled("night"), 't'))) == "SNOWY"
  owl.learn(Clue(spelled("night"), 't'))
  expect spellings(owl.suspects) == "LIGHT MIGHT NIGHT SIGHT" and owl.target == 'l'
  owl.learn(Clue(spelled("night"), 'n'))
  expect spellings(owl.suspects) == "NIGHT" and owl.is_sure()
}

test "knowing nothing, she suspects every built-in word and goes for E" {
  owl = Owl(built_in, [])
  expect owl.suspects.size == 4345 and owl.target == 'e'
}
