import ./helpers { night_of, spelled }

fn played(night: Night, words: Str) -> Game {
  var game = copy night.opening
  for word in words.words() { game.dive(spelled(word)) }
  game
}

test "each night's game is restored as it was left" {
  (snowy, frost) = (night_of("snowy"), night_of("frost-r"))
  var journal = Journal {}
  journal.record(snowy, played(snowy, "showy shows"), [1])
  journal.record(frost, played(frost, "front"), [])
  expect journal.latest == "frost-r" and journal.entry_for(snowy).sniffs == [1]
  expect journal.entry_for(snowy).replay(snowy)?.dives == played(snowy, "showy shows").dives
  expect journal.entry_for(frost).replay(frost)?.hidden == spelled("front")
  expect journal.entry_for(night_of("frost")) == Entry {}
}

test "the best score counts finished games alone, and outlasts a worse try" {
  night = night_of("frost-r")
  var journal = Journal {}
  journal.record(night, played(night, "front front front front"), [])
  expect journal.entry_for(night).best == 0
  journal.record(night, played(night, "frost frost frost frost"), [])
  journal.record(night, night.opening, [])
  expect journal.entry_for(night).best == 4
}

test "a saved game that breaks a rule isn't restored" {
  second = each("frost", "shoes", "showz", "show")
  expect Entry { carried: ["showy", second] }.replay(night_of("snowy")) is none
}
