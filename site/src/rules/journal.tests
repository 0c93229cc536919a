import ./helpers { night_of, spelled }

// A question mark is a sniff.
fn played(night: Night, steps: Str) -> Attempt {
  var attempt = Attempt(night)
  for step in steps.words() {
    if step == "?" { expect attempt.sniff() } else { attempt.dive(spelled(step)) }
  }

  attempt
}

test "each night's game is restored as it was left" {
  (snowy, frost) = (night_of("snowy"), night_of("frost-r"))
  var journal = Journal {}
  journal.record(played(snowy, "showy ? shows"))
  journal.record(played(frost, "front"))
  expect journal.latest == "frost-r" and journal.entry_for(snowy).sniffs == [1]
  expect journal.entry_for(snowy).replay(snowy)?.game.dives
    == played(snowy, "showy shows").game.dives
  expect journal.entry_for(frost).replay(frost)?.game.hidden == spelled("front")
  expect journal.entry_for(night_of("frost")) == Entry {}
}

test "the best score counts finished games alone, and outlasts a worse try" {
  night = night_of("frost-r")
  var journal = Journal {}
  journal.record(played(night, "front front front front"))
  expect journal.entry_for(night).best == 0
  journal.start_over(night)
  journal.record(played(night, "frost frost frost frost"))
  journal.start_over(night)
  journal.record(Attempt(night))
  expect journal.entry_for(night).best == 4
}

// The longest possible game on this night has 11 dives.
test "a finished game replaces a saved best that's lower or impossible, and no other" {
  (saved, expected) = each((-1, 4), (3, 4), (5, 5), (11, 11), (12, 4), (Int.max_value(), 4))
  night = night_of("frost-r")
  var journal = Journal {}
  journal.nights["frost-r"] = Entry { best: saved }
  journal.record(played(night, "frost frost frost frost"))
  expect journal.entry_for(night).best == expected
}

test "a try that lacks a saved dive or sniff isn't saved, and is offered the one that is" {
  night = night_of("frost-r")
  var journal = Journal {}
  journal.record(played(night, "front ? front"))
  stale = played(night, each("", "front ?", "front front front", "? front front", "front ? frond"))
  journal.record(stale)
  expect journal.entry_for(night) == Entry { carried: ["FRONT", "FRONT"], sniffs: [1] }
  expect journal.ahead_of(stale)?.game.dives == played(night, "front front").game.dives
}

test "a try is saved over one that leads to it, or that can't be restored" {
  night = night_of("frost-r")
  var journal = Journal {}
  journal.nights["frost-r"] = Entry { carried: [each("front", "FRONT", "SNOWY", "?")] }
  attempt = played(night, "front ? frond")
  journal.record(attempt)
  expect journal.entry_for(night) == Entry { carried: ["FRONT", "FROND"], sniffs: [1] }
  expect journal.ahead_of(attempt) is none
}

test "a saved game that breaks a rule isn't restored" {
  second = each("frost", "shoes", "showz", "show")
  expect Entry { carried: ["showy", second] }.replay(night_of("snowy")) is none
}

test "a saved game isn't restored if its sniffs are too many, repeated, out of order or too early" {
  carried: List<Text> = ["snowy", "snowy", "snowy"]
  expect Entry { carried, sniffs: [0, 2, 3] }.replay(night_of("snowy"))?.sniffs == [0, 2, 3]
  sniffs = each<List<Int>>([0, 1, 2, 3], [5, 5, 5, 5, 5], [1, 1], [2, 1], [4], [-1])
  expect Entry { carried, sniffs }.replay(night_of("snowy")) is none
}

test "a saved game isn't restored if it has a sniff where there was nothing to find" {
  expect Entry { sniffs: [0] }.replay(night_of("affix")) is none
  expect Entry { carried: ["frost", "frost", "frost", "frost"], sniffs: [4] }.replay(
    night_of("frost-r")
  ) is none
}

data Move { is_sniffed: Bool, choice: u8 }

test "any game that's saved comes back through JSON with the same dives and sniffs" (
  moves: List<Move>,
) {
  night = night_of("frost-r")
  var attempt = Attempt(night), journal = Journal {}
  for move in moves {
    if move.is_sniffed { _ = attempt.sniff() }
    if attempt.game.is_caught() or move.choice == 0 { break }
    open = attempt.game.hiding_places()
    attempt.dive(open[Int(move.choice) % open.size])
  }

  journal.record(attempt)
  saved = json.decode<Journal>(json.encode(journal))
  latest = night_of(saved.latest)
  restored = saved.entry_for(latest).replay(latest) else panic("it was played by the rules")
  expect restored.game.dives == attempt.game.dives and restored.sniffs == attempt.sniffs
}
