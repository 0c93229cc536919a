import ./helpers { spelled }

test "typing five letters gives that word, whatever was there" (word: Word, before: Word) {
  var spelling = Spelling { word: before }
  for letter in word.letters { spelling.write(letter) }
  expect spelling == Spelling { word }
}

test "erasing takes back the letter that was just typed, even the last" {
  snowy = spelled("snowy")
  start = Spelling { word: snowy, cursor: each(0, 2, 4) }
  var spelling = copy start
  spelling.write('z')
  spelling.erase(snowy)
  expect spelling == start
}
