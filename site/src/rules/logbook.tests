import ./finish { StoredGame }
import ./frost_games { five_dives, four_dives, words_of }
import ./helpers { any_day, latest_in, night_of, play_in, played }

test "nights are listed by their latest dives, and a sniff or a fresh start moves none" {
  var journal = Journal {}
  journal.record(played(night_of("expel"), "?"))
  journal.start_over(night_of("mommy"))
  expect listed_nights(journal) == []
  for code in ["frost-r", "snowy", "frost", "frost-r"] {
    _ = play_in(edit journal, code, code[..5])
  }

  expect listed_nights(journal) == ["frost-r", "frost", "snowy"]
  journal.record(latest_in(journal, "snowy", "snowy ?"))
  journal.start_over(night_of("frost"))
  expect listed_nights(journal) == ["frost-r", "frost", "snowy"]
}

test "a dive that's taken back, since another tab got in first, moves no night" {
  var journal = Journal {}
  _ = play_in(edit journal, "frost-r", "frost ?")
  _ = play_in(edit journal, "snowy", "snowy")
  expect journal.record_dive(latest_in(journal, "frost-r", "frost frost"), any_day) == :taken_back
  expect listed_nights(journal) == ["snowy", "frost-r"]
}

test "a night whose try is damaged stays listed when a sniff is saved over it" {
  var journal = Journal {}
  journal.nights["snowy"] = Entry { carried: ["QQQQQ"] }
  journal.record(played(night_of("snowy"), "?"))
  expect listed_nights(journal) == ["snowy"]
}

test "an old save's nights come last, alphabetically, until their next dive" {
  var journal = Journal {}
  journal.nights["snowy"] = Entry { carried: ["SNOWY"] }
  journal.nights["mommy"] = Entry { sniffs: [0] }
  journal.nights["frost-r"] = Entry { bare_best: 9 }
  journal.nights["expel"] = Entry { carried: ["EXPEL"] }
  journal.start_over(night_of("expel"))
  _ = play_in(edit journal, "track", "track")
  expect listed_nights(journal) == ["track", "expel", "frost-r", "snowy"]
  _ = journal.record_dive(played(night_of("snowy"), "snowy snowy"), any_day)
  expect listed_nights(journal) == ["snowy", "track", "expel", "frost-r"]
}

test "a try is under way from its first dive until its last" {
  (made, expected) = each<(Int, Int?)>((0, none), (1, 1), (3, 3), (4, none))
  entry = Entry { carried: words_of(four_dives)[..made], sniffs: [0] }
  expect dives_so_far(entry, night_of("frost-r")) == expected
  expect (scores_of(entry, night_of("frost-r")) is none) == (made < 4)
}

// The longest possible game on this night has 11 dives.
test "a bare best shows while it's possible, and no game has matched it" {
  (bare_best, shown, is_bare) = each((3, 4, false), (4, 4, false), (11, 11, true), (12, 4, false))
  scores = scores_of(Entry { carried: words_of(four_dives), bare_best }, night_of("frost-r"))
    else panic("finished")
  expect scores.best?.score() == shown and (scores.best is some(:bare(_))) == is_bare
  expect scores.first is none and scores.longest == 11 and scores.is_perfect() == (shown == 11)
}

test "a night whose games are all damaged has no scores to show" {
  entry = Entry {
    first_game: StoredGame { carried: words_of(four_dives)[..3] },
    best_game: StoredGame { carried: ["QUEEN"] },
  }

  scores = scores_of(entry, night_of("frost-r")) else panic("it was finished")
  expect scores.first is none and scores.best is none and not scores.is_perfect()
}

test "a review compares with the higher of the two bests, or with none if that's impossible" {
  (bare_best, expected) = each<(Int, Int?)>((0, 5), (5, 5), (6, 6), (11, 11), (12, none))
  entry = Entry { best_game: StoredGame { carried: words_of(five_dives) }, bare_best }
  expect best_to_compare(entry, night_of("frost-r"), 11) == expected
}
