import ./helpers { date_of, night_of, played }
import ./journal { Journal }

test "the calendar has the 28 dates that end today" {
  dates = recent_dates(date_of(2027, 1, 9)).map(it => "{it}")
  expect dates.size == 28 and dates[0] == "2026-12-13" and dates[27] == "2027-01-09"
}

test "the streak ends today or yesterday, and the longest may be anywhere" {
  kept = Set.of([9, 2, 7, 12, 1, 8].map(it => date_of(2027, 1, it)))
  expect [6, 7, 8, 9, 10, 11, 12].map(it => streak(kept, date_of(2027, 1, it)))
    == [0, 1, 2, 3, 3, 0, 1]
  expect longest_streak(kept) == 3
  expect streak(Set(), date_of(2027, 1, 9)) == 0 and longest_streak(Set()) == 0
}

test "a streak runs on past the calendar, and over new years and leap days" {
  last = date_of(2028, 3, 1)
  kept = Set.of(date_of(2027, 1, 1).through(last))
  expect streak(kept, last) == 426 and longest_streak(kept) == 426
}

// RISKY is the puzzle for the 9th, and staying in it lasts ten dives.
test "only a last strike on a puzzle's own date keeps that date" {
  (day, dives, is_kept) = each((9, 10, true), (9, 9, false), (8, 10, false), (10, 10, false))
  var journal = Journal {}
  _ = journal.record_dive(
    played(night_of("risky-y"), "risky ".repeat(dives)),
    date_of(2027, 1, day),
  )
  expect journal.kept_dates.keys() == if is_kept { [date_of(2027, 1, 9)] } else { [] }
}

test "a try that was given up keeps no date" {
  var journal = Journal {}
  journal.start_over(night_of("risky-y"))
  _ = journal.record_dive(played(night_of("risky-y"), "risky ".repeat(10)), date_of(2027, 1, 9))
  expect journal.kept_dates.is_empty()
}

test "the same word with another glimpse isn't the puzzle" {
  var journal = Journal {}, attempt = played(night_of(each("risky", "risky-r")), "")
  while not attempt.game.is_caught() { attempt.dive(attempt.night.opening.hidden) }
  _ = journal.record_dive(attempt, date_of(2027, 1, 9))
  expect journal.kept_dates.is_empty()
}

test "a puzzle whose try was given up is unplayed, and an old finish has no first score" {
  night = night_of("frost-r")
  expect progress_of(Entry { sniffs: [0], had_dives: true }, night) == :unplayed
  expect progress_of(Entry { carried: ["FROST"] }, night) == :unfinished
  expect progress_of(Entry { carried: ["FROST"], bare_best: 9 }, night) == :finished(none)
}
