import ../rules/helpers { game_of, lexicon_of, spelled }

test "a changed tile shows the letter that it replaces, and only one tile has the cursor" {
  game = game_of(lexicon_of("showy snowy"), "snowy")
  spelling = Spelling { word: spelled("showy"), cursor: 2 }
  expect tile_at(game, spelling, 1) == Tile { letter: 'h', coloring: :changed, was: 'n' }
  expect tile_at(game, spelling, 2) == Tile { letter: 'o', coloring: :plain, has_cursor: true }
}
