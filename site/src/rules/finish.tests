import ./helpers { night_of, played, spelled }

test "a try before a dive has the word that was carried up to it, and none of the sniffs" {
  nine = played(night_of("frost-r"), "? frost ? frost frost ? frown frown frown frown frown frown")
  finish = Finish.of(nine, false) else panic("she has it")
  (number, word, suspects, shadow) =
    each((0, "frost", 357, 'e'), (3, "frost", 50, 's'), (4, "frown", 33, 'n'))
  attempt = finish.attempt_before(number)
  expect attempt.game.hidden == spelled(word) and attempt.game.dives.size == number
  expect attempt.game.owl.suspects.size == suspects and Char(attempt.game.owl.target) == shadow
  expect attempt.sniffs_left() == 3
}

test "before each dive of any game, a try is just as that game was then" (choices: List<u8>) {
  var attempt = Attempt(night_of(each("frost-r", "mommy"))), earlier = List<Game>()
  while not attempt.game.is_caught() {
    open = attempt.game.hiding_places()
    choice = Int(choices.get(earlier.size) else 0)
    earlier.push(attempt.game)
    attempt.dive(open[choice % open.size])
  }

  finish = Finish.of(attempt, false) else panic("she has it")
  for number, game in earlier { expect finish.attempt_before(number).game == game }
}
