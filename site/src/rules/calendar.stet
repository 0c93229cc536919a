// The daily puzzles that the logbook offers, and the streaks of dates that have been kept.
import time { Date }
import ./entry { Entry }
import ./logbook { dives_so_far }
import ./night { Night }

const dates_shown = 28

pub fn recent_dates(today: Date) -> List<Date> {
  claim result.size == 28
  claim every at, date in result { date.day_number() == today.day_number() - 27 + at }

  (today.plus_days(1 - dates_shown) else panic("the calendar goes back that far")).through(today)
}

// A finished puzzle has its first score, if that's known.
pub type Progress = unplayed | unfinished | finished(Int?)

pub fn progress_of(entry: Entry, night: Night) -> Progress {
  if entry.was_finished(night) { return :finished(entry.first_game?.restore(night)?.score()) }
  if dives_so_far(entry, night) is none { :unplayed } else { :unfinished }
}

// Whether the `length` days that end with `last` are all kept, and the one before them isn't.
spec fn is_run(kept: Set<Int>, last: Int, length: Int) -> Bool {
  length >= 0
    and not kept.has(last - length)
    and every day in last - length + 1..=last { kept.has(day) }
}

fn day_numbers(dates: Set<Date>) -> Set<Int> {
  claim every date in dates { result.has(date.day_number()) }
  claim every day in result {
    any date in dates { date.day_number() == day }
  }

  Set.of(dates.map(it => Int(it.day_number())))
}

// The run that ends today, or yesterday if today isn't kept yet.
pub fn streak(kept: Set<Date>, today: Date) -> Int {
  claim is_run(day_numbers(kept), today.day_number() - Int(not kept.has(today)), result)

  last = if kept.has(today) { today.day_number() } else { today.day_number() - 1 }
  run_ending(day_numbers(kept), last)
}

pub fn longest_streak(kept: Set<Date>) -> Int {
  spec numbers = day_numbers(kept)
  claim result == 0 or any last in numbers { is_run(numbers, last, result) }
  claim every last in numbers { numbers.has(last + 1) or run_ending(numbers, last) <= result }

  days = day_numbers(kept)
  var longest = 0
  for day in days {
    if not days.has(day + 1) { longest = max(longest, run_ending(days, day)) }
  }

  longest
}

fn run_ending(kept: Set<Int>, last: Int) -> Int {
  claim is_run(kept, last, result)

  var length = 0
  while kept.has(last - length) { length += 1 }
  length
}
