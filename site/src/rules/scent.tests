import ./helpers { game_of, lexicon_of, spellings }

test "the scents are the three other hiding places that would leave her the most words" {
  game = game_of(lexicon_of("bills fills hills kills mills pills bulls balls snowy"), "mills")
  expect game.owl.target == 'b' and spellings(scents(game)) == "FILLS HILLS KILLS"
}

test "with fewer than three ways out, all are offered, and the best comes first" {
  game = game_of(lexicon_of("bills fills mills snowy"), "mills")
  expect game.ways_out() == 2 and spellings(scents(game)) == "FILLS BILLS"
}

test "there's no scent where there's nowhere to go" {
  expect scents(game_of(lexicon_of("affix snowy"), "affix")) == []
}
