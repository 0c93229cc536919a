import ./helpers { spelled }

expect spelled("sNoWy").text() == "SNOWY"
expect Word.read(each("", "snow", "snowed", "sn0wy", "sno y", "café")) is none

test "a word's text reads back as that word" (word: Word) { expect Word.read(word.text()) == word }

expect read_letter("Q") == 'q'
expect read_letter(each("", "1", "Enter", "é")) is none

test "every copy of a repeated letter has its place" {
  places = spelled("geese").places_of('e')
  expect [0, 1, 2, 3, 4].filter(place => includes(places, place)) == [1, 2, 4]
  expect spelled("geese").places_of('z') == 0
}

test "distance goes place by place, so moving a letter counts as changing it" {
  expect spelled("snowy").distance_to(spelled("snowy")) == 0
  expect spelled("snowy").distance_to(spelled("shown")) == 2
  expect spelled("stale").distance_to(spelled("tales")) == 5
}
