// What's saved between visits, and the moves that change it.
import json { Json }
import time { Date }
import ./attempt { Attempt }
import ./entry { Entry }
import ./finish { Finish }
import ./night { Night }

// The nights are named by their codes, and `dived` has those in order of their latest dives, the
// latest first. `unread` is the text that this was read from, if some of it had to be left out.
pub data Journal {
  latest: Text = "",
  nights: Map<Text, Entry> = Map(),
  dived: List<Text> = [],
  kept_dates: Set<Date> = Set(),
  unread: Text? = none,
}

pub Journal is Json { skip unread }

pub fn Journal.entry_for(self, night: Night) -> Entry { @nights.get(night.code()) else Entry {} }

// Writes a night's entry back, and makes that the night to open at the next visit.
fn Journal.put(edit self, night: Night, take entry: Entry) {
  @latest = night.code()
  @nights[night.code()] = entry
}

// The saved attempt at this night, if it has replaced `attempt`, or has a dive or a sniff that
// `attempt` lacks. Another tab may have made it.
pub fn Journal.ahead_of(self, attempt: Attempt) -> Attempt? {
  claim if @entry_for(attempt.night).has_replaced(attempt) {
    result is some(ahead) and ahead.number == @entry_for(attempt.night).attempt_number
  }

  entry = @entry_for(attempt.night)
  if entry.has_replaced(attempt) { return entry.latest_attempt(attempt.night) }
  entry.overtaking(attempt)
}

// The other nights are as they were, and on this one an attempt that has been replaced stays
// replaced.
spec fn Journal.keeps_nights_of(self, earlier: Journal, changed: Night) -> Bool {
  @entry_for(changed).attempt_number >= earlier.entry_for(changed).attempt_number
    and every code, entry in earlier.nights { code == changed.code() or @nights.get(code) == entry }
}

// Saves `attempt` as its night's latest, unless the saved one is ahead of it.
pub fn Journal.record(edit self, attempt: Attempt) {
  spec night = attempt.night
  spec before = (old self).entry_for(night)
  claim if before.has_replaced(attempt) { identical(self, old self) }
  claim @entry_for(night).has_taken(attempt, before)
  claim @entry_for(night).keeps_scores_of(before, night)
  claim @keeps_nights_of(old self, night)
  claim @entry_for(night).first_game == before.first_game
    and @entry_for(night).bare_best == before.bare_best
  claim @entry_for(night).carried == before.carried
    or @entry_for(night).carried == attempt.game.carried_words()
  claim if before.was_dived_on() { @entry_for(night).was_dived_on() }
  claim @dived == old @dived and identical(@kept_dates, old @kept_dates)

  var entry = @entry_for(attempt.night)
  if entry.has_replaced(attempt) { return }
  if entry.overtaking(attempt) is none { entry.set_attempt(attempt) }
  @put(attempt.night, entry)
}

pub type DiveOutcome = taken_back | saved | finished(is_replay: Bool)

// This is `record` for an attempt that she has just struck at, and nothing else counts a game as
// finished.
pub fn Journal.record_dive(edit self, attempt: Attempt, today: Date) -> DiveOutcome {
  spec night = attempt.night
  spec was = (old self).entry_for(night)
  spec ends_game = attempt.game.is_caught() and not was.has_replaced(attempt)

  // An attempt that was given up never comes back, and earns no score and no date.
  claim if was.has_replaced(attempt) { identical(self, old self) }

  claim @entry_for(night).has_taken(attempt, was)
  claim @entry_for(night).keeps_scores_of(was, night)
  claim @keeps_nights_of(old self, night)

  // The outcome is true, and a dive that's taken back leaves no trace.
  claim match result {
    :taken_back => identical(self, old self) and not ends_game
    :saved => @entry_for(night).holds(attempt) and not attempt.game.is_caught()
    :finished(_) => ends_game
  }

  // A date is kept by finishing its puzzle on it, and in no other way.
  claim every date: Date {
    @kept_dates.has(date)
      == (old @kept_dates.has(date)
        or (date == today and ends_game and Night.on(today).code() == night.code()))
  }

  // The night goes to the top, and the others stay in order.
  claim @dived
    == if ends_game or (not was.has_replaced(attempt) and (old self).ahead_of(attempt) is none) {
      [night.code()] + old @dived.filter(it => it != night.code())
    } else {
      old @dived
    }

  claim if ends_game and was.carried != attempt.game.carried_words() {
    result == :finished(was.was_finished(night)) and @entry_for(night).has_counted(attempt, was)
  } else {
    @entry_for(night).first_game == was.first_game and @entry_for(night).bare_best == was.bare_best
  }

  before = @entry_for(attempt.night)
  if before.has_replaced(attempt) { return :taken_back }

  // A dive that another tab got in before is taken back, unless it ended the game.
  (is_overtaken, is_last) = (before.overtaking(attempt) is not none, attempt.game.is_caught())
  if is_overtaken and not is_last { return :taken_back }

  var entry = copy before
  if not is_overtaken { entry.set_attempt(attempt) }
  outcome: DiveOutcome = if not is_last {
    :saved
  } else if before.carried == attempt.game.carried_words() {
    // Another tab made the same last dive, and the game that they share only counts once.
    :finished(before.latest_game().is_replay)
  } else {
    :finished(entry.count(attempt, before))
  }

  code = attempt.night.code()
  @put(attempt.night, entry)
  @dived.retain(it => it != code)
  @dived.insert(0, code)
  if is_last and Night.on(today).code() == code { @kept_dates.add(today) }
  outcome
}

// Gives up the saved attempt at a night, which nothing else does to an unfinished one. Its scores
// stay. Any attempt up to `shown_number` is replaced too, even if the save has lost it.
pub fn Journal.start_over(edit self, night: Night, shown_number: Int = 0) {
  spec before = (old self).entry_for(night)
  claim every shown: Attempt {
    if before.holds(shown) or shown.number <= shown_number { @entry_for(night).has_replaced(shown) }
  }

  claim @entry_for(night).carried == [] and @entry_for(night).sniffs == []
  claim @entry_for(night).keeps_scores_of(before, night)
  claim @keeps_nights_of(old self, night)

  // A game that's given up counts for nothing, and the night keeps its place.
  claim @entry_for(night).earned_score(night) == before.earned_score(night)
    and @entry_for(night).was_finished(night) == before.was_finished(night)
  claim @entry_for(night).first_game == before.first_game
    and @entry_for(night).bare_best == before.bare_best
  claim @entry_for(night).was_dived_on() == before.was_dived_on()
  claim @dived == old @dived and identical(@kept_dates, old @kept_dates)

  var entry = @entry_for(night)
  entry.set_attempt(Attempt(night, max(entry.attempt_number, shown_number) + 1))
  @put(night, entry)
}

// Saves a new attempt that stands just before dive `number` of `reviewed`. It returns false, and
// saves nothing, if that would cost an unfinished attempt a dive or a sniff.
pub fn Journal.play_on(edit self, reviewed: Finish, number: Int) -> Bool {
  require 0 <= number < reviewed.game.dives.size
  spec night = reviewed.night
  spec before = (old self).entry_for(night)
  spec is_under_way = before.restore(night) is some(saved) and not saved.game.is_caught()
  claim result == (not is_under_way or before.is_continued_by(reviewed.attempt_before(number)))
  claim if result {
    @entry_for(night).holds(reviewed.attempt_before(number, @entry_for(night).attempt_number))
      and @latest == night.code()
  } else {
    identical(self, old self)
  }

  // The night counts as finished, so this attempt will be a replay.
  claim if result { @entry_for(night).was_finished(night) }

  // It costs no unfinished attempt a dive or a sniff, and it's no dive, so no score or date comes
  // of it.
  claim if is_under_way { @entry_for(night).continues(before) }
  claim @entry_for(night).keeps_scores_of(before, night) and @keeps_nights_of(old self, night)
  claim if before.was_finished(night) {
    @entry_for(night).earned_score(night) == before.earned_score(night)
  }

  claim @entry_for(night).first_game == before.first_game
    and @entry_for(night).bare_best == before.bare_best
  claim @dived == old @dived and identical(@kept_dates, old @kept_dates)

  // A finished attempt is replaced. An unfinished one that loses nothing isn't given up, but goes
  // on.
  var entry = @entry_for(reviewed.night)
  is_finished = entry.latest_attempt(reviewed.night).game.is_caught()
  attempt = reviewed.attempt_before(number, entry.attempt_number + Int(is_finished))
  if not is_finished and entry.overtaking(attempt) is not none { return false }

  // The new game has to be a replay, even if the save was lost while the review was open.
  if not entry.was_finished(attempt.night) { entry.best_game = reviewed.stored() }
  entry.set_attempt(attempt)
  @put(attempt.night, entry)
  true
}
