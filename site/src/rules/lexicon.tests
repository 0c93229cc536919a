import ./helpers { lexicon_of, spelled, spellings }

expect spellings(lexicon_of("snowy\nfrost  drift\n").words) == "SNOWY FROST DRIFT"
expect Lexicon.read("snowy frost SNOWY") is none
expect Lexicon.read("snowy owl") is none

test "the built-in words are in alphabetical order, which is how the page lists them" {
  expect built_in.words.size == 4345
  expect built_in.words == built_in.words.sorted()
  expect built_in.words.has(spelled("snowy")) and not built_in.words.has(spelled("snowz"))
}
