import ./finish { StoredGame }
import ./frost_games { another_five_dives, five_dives, four_dives, six_dives, words_of }
import ./helpers { any_day, latest_in, night_of, play_in, played, spelled }

test "each night's game is restored as it was left" {
  (snowy, frost) = (night_of("snowy"), night_of("frost-r"))
  var journal = Journal {}
  journal.record(played(snowy, "showy ? shows"))
  journal.record(played(frost, "front"))
  expect journal.latest == "frost-r" and journal.entry_for(snowy).sniffs == [1]
  expect journal.entry_for(snowy).restore(snowy)?.game.dives
    == played(snowy, "showy shows").game.dives
  expect journal.entry_for(frost).restore(frost)?.game.hidden == spelled("front")
  expect journal.entry_for(night_of("frost")) == Entry {}
}

const first = DiveOutcome.finished(is_replay: false)
const replay = DiveOutcome.finished(is_replay: true)

fn stored(words: Str, is_replay: Bool) -> StoredGame {
  StoredGame { carried: words_of(words), is_replay }
}

test "the best score counts finished games alone, and outlasts a worse try" {
  night = night_of("frost-r")
  var journal = Journal {}
  _ = play_in(edit journal, "frost-r", "front front front front")
  expect journal.entry_for(night).earned_score(night) == 0
  _ = play_in(edit journal, "frost-r", four_dives)
  journal.start_over(night)
  journal.record(latest_in(journal, "frost-r", ""))
  expect journal.entry_for(night).earned_score(night) == 4
}

test "the first game stays, and the best is the earliest of the longest" {
  var journal = Journal {}
  outcomes = ["frost frost", four_dives, five_dives, another_five_dives, four_dives].map(it => {
    play_in(edit journal, "frost-r", it)
  })

  expect outcomes == [:saved, first, replay, replay, replay]
  entry = journal.entry_for(night_of("frost-r"))
  expect entry.first_game == stored(four_dives, false)
    and entry.best_game == stored(five_dives, true)
}

test "a last dive that two tabs both make is one game, and no replay" {
  var journal = Journal {}
  expect play_in(edit journal, "frost-r", four_dives) == first
  before = copy journal
  expect journal.record_dive(latest_in(journal, "frost-r", four_dives), any_day) == first
    and journal == before
}

test "a game that a tab finishes behind another's back counts, and leaves that try alone" {
  night = night_of("frost-r")
  var journal = Journal {}
  _ = play_in(edit journal, "frost-r", "frost frost frost cross")
  expect journal.record_dive(latest_in(journal, "frost-r", four_dives), any_day) == first
  expect journal.entry_for(night).carried == ["FROST", "FROST", "FROST", "CROSS"]
  expect journal.record_dive(latest_in(journal, "frost-r", five_dives), any_day) == replay
  expect journal.entry_for(night).first_game == stored(four_dives, false)
}

test "a finished game replaces a bare best that's no higher or impossible, and no other" {
  (saved, expected) = each((-1, 0), (3, 0), (4, 0), (5, 5), (11, 11), (12, 0), (Int.max_value(), 0))
  night = night_of("frost-r")
  var journal = Journal {}
  journal.nights["frost-r"] = Entry { bare_best: saved }
  expect play_in(edit journal, "frost-r", four_dives) == :finished(saved > 0)
  entry = journal.entry_for(night)
  expect entry.bare_best == expected and entry.earned_score(night) == 4
  expect (entry.first_game is none) == (saved > 0)
}

test "an old save's finished game is never its first, and outlasts a worse try if it's the best" {
  night = night_of("frost-r")
  var journal = Journal {}
  journal.nights["frost-r"] = Entry {
    carried: stored(five_dives, false).carried,
    bare_best: each(0, 5),
  }

  expect play_in(edit journal, "frost-r", four_dives) == replay
  entry = journal.entry_for(night)
  expect entry.first_game is none
    and entry.best_game == stored(five_dives, false)
    and entry.bare_best == 0
}

test "a damaged best game gives way to the longest that's left, which a new try doesn't lose" {
  night = night_of("frost-r")
  var journal = Journal {}
  for steps in [four_dives, six_dives, five_dives] { _ = play_in(edit journal, "frost-r", steps) }
  damaged = each(
    "",
    "FROST FROST FROST GROSS GROSS",
    "{six_dives} GROSS",
    six_dives.replace("GROSS", "QUEEN"),
  )
  journal.nights["frost-r"].best_game = stored(damaged, true)
  expect journal.entry_for(night).earned_score(night) == 5
  journal.start_over(night)
  expect journal.entry_for(night).earned_game(night) == stored(five_dives, true)
}

test "no later game takes the place of a damaged first game" {
  var journal = Journal {}
  journal.nights["frost-r"] = Entry { first_game: stored("QUEEN", false) }
  expect play_in(edit journal, "frost-r", four_dives) == replay
  expect journal.entry_for(night_of("frost-r")).first_game == stored("QUEEN", false)
}

test "a try that lacks a saved dive or sniff isn't saved, and is offered the one that is" {
  night = night_of("frost-r")
  var journal = Journal {}
  journal.record(played(night, "front ? front"))
  stale = played(night, each("", "front ?", "front front front", "? front front", "front ? frond"))
  journal.record(stale)
  expect journal.entry_for(night) == Entry { carried: ["FRONT", "FRONT"], sniffs: [1] }
  expect journal.ahead_of(stale)?.game.dives == played(night, "front front").game.dives
}

test "a try is saved over one that leads to it, or that can't be restored" {
  night = night_of("frost-r")
  var journal = Journal {}
  journal.nights["frost-r"] = Entry { carried: [each("front", "FRONT", "SNOWY", "?")] }
  attempt = played(night, "front ? frond")
  journal.record(attempt)
  expect journal.entry_for(night) == Entry { carried: ["FRONT", "FROND"], sniffs: [1] }
  expect journal.ahead_of(attempt) is none
}

fn finish_of(words: Str) -> Finish {
  stored(words, false).restore(night_of("frost-r")) else panic("it's a whole game")
}

test "playing on is refused just if it would cost an unfinished try a dive or a sniff" {
  (steps, is_saved) = each(
    ("", true),
    ("frost", true),
    ("frost frost", true),
    ("? {five_dives}", true),
    ("?", false),
    ("front", false),
    ("frost frost ?", false),
    ("frost frost frost", false),
  )
  night = night_of("frost-r")
  var journal = Journal {}
  _ = play_in(edit journal, "frost-r", four_dives)
  _ = play_in(edit journal, "frost-r", steps)
  _ = play_in(edit journal, "snowy", "snowy")
  before = copy journal
  expect journal.play_on(finish_of(four_dives), 2) == is_saved
  if is_saved {
    entry = journal.entry_for(night)
    expect entry.carried == ["FROST", "FROST"] and entry.sniffs == []
    expect journal.latest == "frost-r" and journal.dived == ["snowy", "frost-r"]
  } else {
    expect journal == before
  }
}

test "playing on leaves another tab's dive to land, if it gives no try up" {
  var journal = Journal {}
  for steps in [four_dives, "frost frost"] { _ = play_in(edit journal, "frost-r", steps) }
  falling = latest_in(journal, "frost-r", "frost frost crust")
  expect journal.play_on(finish_of(four_dives), 2)
  _ = journal.record_dive(falling, any_day)
  expect journal.entry_for(night_of("frost-r")).carried == ["FROST", "FROST", "CRUST"]
}

test "a game that's played on is a replay, even from an old save's game or a lost one" {
  night = night_of("frost-r")
  var journal = Journal {}
  journal.nights["frost-r"] = each(Entry {}, Entry { carried: stored(five_dives, false).carried })
  expect journal.play_on(finish_of(five_dives), 3)
  expect journal.record_dive(latest_in(journal, "frost-r", four_dives), any_day) == replay
  entry = journal.entry_for(night)
  expect entry.first_game is none and entry.best_game == stored(five_dives, false)
}

data Move { is_sniffed: Bool, choice: u8 }

test "any game that's saved comes back through JSON with the same dives and sniffs" (
  moves: List<Move>,
) {
  night = night_of("frost-r")
  var attempt = Attempt(night), journal = Journal {}
  for move in moves {
    if move.is_sniffed { _ = attempt.sniff() }
    if attempt.game.is_caught() or move.choice == 0 { break }
    open = attempt.game.hiding_places()
    attempt.dive(open[Int(move.choice) % open.size])
  }

  journal.record(attempt)
  saved = json.decode<Journal>(json.encode(journal))
  latest = night_of(saved.latest)
  restored = saved.entry_for(latest).restore(latest) else panic("it was played by the rules")
  expect restored.game.dives == attempt.game.dives and restored.sniffs == attempt.sniffs
}
