import ./helpers { game_of, lexicon_of, spellings }

test "the scents are the three other hiding places that would leave her the most words" {
  game = game_of(lexicon_of("bills fills hills kills mills pills bulls balls snowy"), "mills")
  expect game.owl.target == 'b' and spellings(scents(game)) == "FILLS HILLS KILLS"
}

test "there's no scent where there's nowhere to go" {
  expect scents(game_of(lexicon_of("affix snowy"), "affix")) == []
}
