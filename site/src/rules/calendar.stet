// The daily puzzles that the logbook offers, and the streaks of dates that have been kept.
import time { Date }
import ./journal { Entry }
import ./logbook { dives_so_far }
import ./night { Night }

const dates_shown = 28

pub fn recent_dates(today: Date) -> List<Date> {
  (today.plus_days(1 - dates_shown) else panic("the calendar goes back that far")).through(today)
}

// A finished puzzle has its first score, if that's known.
pub type Progress = unplayed | unfinished | finished(Int?)

pub fn progress_of(entry: Entry, night: Night) -> Progress {
  if entry.was_finished(night) { return :finished(entry.first_game?.replay(night)?.score()) }
  if dives_so_far(entry, night) is none { :unplayed } else { :unfinished }
}

// The run that ends today, or yesterday if today isn't kept yet.
pub fn streak(kept: Set<Date>, today: Date) -> Int {
  days = day_numbers(kept)
  run_ending(days, if kept.has(today) { today.day_number() } else { today.day_number() - 1 })
}

pub fn longest_streak(kept: Set<Date>) -> Int {
  days = day_numbers(kept)
  var longest = 0
  for day in days {
    if not days.has(day + 1) { longest = max(longest, run_ending(days, day)) }
  }

  longest
}

fn day_numbers(dates: Set<Date>) -> Set<Int> { Set.of(dates.map(it => Int(it.day_number()))) }

fn run_ending(days: Set<Int>, last: Int) -> Int {
  var length = 0
  while days.has(last - length) { length += 1 }
  length
}
