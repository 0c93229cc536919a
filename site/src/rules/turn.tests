import ./helpers { night_of, spelled }

type Edit =
  | write(Letter)
  | spell(Word)
  | erase
  | put_back
  | move_cursor(i8)
  | point_at(Place)
  | sniff
  | fall

fn Turn.apply(edit self, step: Edit) {
  match step {
    :write(letter) => @write(letter)
    :spell(whole) => @spell(whole)
    :erase => @erase()
    :put_back => @put_back()
    :move_cursor(by_places) => @move_cursor(by_places)
    :point_at(place) => @point_at(place)
    :sniff => _ = @sniff()
    :fall => _ = @fall()
  }
}

test "whatever is pressed while she falls, she strikes the word that she set out for" (
  steps: List<Edit>,
) {
  var turn = Turn(Attempt(night_of("frost-r")))
  turn.spell(spelled("crest"))
  expect turn.fall() == Clue { letter: 'e', places: 0b00100 }
  for step in steps { turn.apply(step) }
  turn.strike()
  expect turn.attempt.game.dives.map(it => it.carried) == [spelled("crest")]
  expect turn.spelling == Spelling { word: spelled("crest") } and turn.attempt.sniffs == []
}

test "she doesn't fall on a word that's refused, and there's no strike without a fall" {
  var turn = Turn(Attempt(night_of("frost-r")))
  turn.spell(spelled(each("snowy", "frozt", "first")))
  expect turn.fall() is none
  turn.strike()
  expect turn.attempt.game.dives == []
}
