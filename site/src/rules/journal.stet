// What's saved between visits. A game is saved as its words and sniffs, and is restored by playing
// them again, so no saved game can get around the rules.
import json { Json }
import time { Date }
import ./attempt { Attempt }
import ./finish { Finish, StoredGame, spells }
import ./hindsight { longest_possible }
import ./lasting { can_last }
import ./night { Night }
import ./word { Word }

// One night. `attempt_number`, `carried` and `sniffs` are its latest attempt, where `sniffs` has
// the number of dives that had been made at each sniff. Once that attempt is finished, `is_replay`
// says whether another game was finished first. `had_dives` remembers the dives of an attempt
// that's gone. `bare_best` is a best score from before games were stored, or else 0.
pub data Entry {
  attempt_number: Int = 0,
  carried: List<Text> = [],
  sniffs: List<Int> = [],
  is_replay: Bool = false,
  had_dives: Bool = false,
  first_game: StoredGame? = none,
  best_game: StoredGame? = none,
  bare_best: Int = 0,
}

pub Entry is Json {
  attempt_number as "try_number"
  bare_best as "best"
}

// The nights are named by their codes, and `dived` has those in order of their latest dives, the
// latest first. `unread` is the text that this was read from, if some of it had to be left out.
pub data Journal {
  latest: Text = "",
  nights: Map<Text, Entry> = Map(),
  dived: List<Text> = [],
  kept_dates: Set<Date> = Set(),
  unread: Text? = none,
}

pub Journal is Json { skip unread }

pub fn Journal.entry_for(self, night: Night) -> Entry { @nights.get(night.code()) else Entry {} }

// Writes a night's entry back, and makes that the night to open at the next visit.
fn Journal.put(edit self, night: Night, take entry: Entry) {
  @latest = night.code()
  @nights[night.code()] = entry
}

// Whether `attempt` is this attempt, and has just these words and sniffs.
spec fn Entry.holds(self, attempt: Attempt) -> Bool {
  @attempt_number == attempt.number and @sniffs == attempt.sniffs and spells(@carried, attempt.game)
}

// Whether `carried` and `sniffs` have all of the dives and sniffs that `earlier` has, and perhaps
// some more.
spec fn has_moves_of(carried: [Text], sniffs: [Int], earlier: Entry) -> Bool {
  earlier.carried.size <= carried.size
    and (every number, spelling in earlier.carried {
      Word.read(carried[number]) == Word.read(spelling)
    })
    and earlier.sniffs.size <= sniffs.size
    and sniffs[..earlier.sniffs.size] == earlier.sniffs
}

spec fn Entry.continues(self, earlier: Entry) -> Bool { has_moves_of(@carried, @sniffs, earlier) }

spec fn Entry.is_continued_by(self, attempt: Attempt) -> Bool {
  has_moves_of(attempt.game.carried_words(), attempt.sniffs, self)
}

fn Entry.leads_to(self, attempt: Attempt) -> Bool {
  claim result == @is_continued_by(attempt)

  attempt.game.carried_words()
      .map(it => Word.read(it))
      .starts_with(@carried.map(it => Word.read(it)))
    and attempt.sniffs.starts_with(@sniffs)
}

// The saved attempt, if it can be restored and has a dive or a sniff that `attempt` lacks.
fn Entry.overtaking(self, attempt: Attempt) -> Attempt? {
  if @leads_to(attempt) { none } else { @restore(attempt.night) }
}

// Whether a later attempt has taken the place of `attempt`, as it has if that was given up. Their
// words can't tell, since a new attempt may look just like the beginning of an old one.
pub fn Entry.has_replaced(self, attempt: Attempt) -> Bool {
  // The saved attempt itself always counts, however far it has come.
  claim if attempt.number == @attempt_number { not result }

  @attempt_number > attempt.number
}

// The saved attempt at this night, if it has replaced `attempt`, or has a dive or a sniff that
// `attempt` lacks. Another tab may have made it.
pub fn Journal.ahead_of(self, attempt: Attempt) -> Attempt? {
  claim if @entry_for(attempt.night).has_replaced(attempt) {
    result is some(ahead) and ahead.number == @entry_for(attempt.night).attempt_number
  }

  entry = @entry_for(attempt.night)
  if entry.has_replaced(attempt) { return entry.latest_attempt(attempt.night) }
  entry.overtaking(attempt)
}

// The latest attempt, as it would be stored. An old save doesn't say whether that was a replay, but
// it must have been if the best is longer.
pub fn Entry.latest_game(self) -> StoredGame {
  StoredGame { carried: @carried, is_replay: @is_replay or @carried.size < @bare_best }
}

// Whether a dive has ever been made on this night.
pub fn Entry.was_played(self) -> Bool { @had_dives or not @carried.is_empty() or @has_scores() }

pub fn Entry.was_finished(self, night: Night) -> Bool {
  claim result
    == (@earned(night) > 0 or @bare_best > 0 or @first_game is not none or @best_game is not none)

  @has_scores() or @latest_game().score(night) > 0
}

// A stored game that has been damaged still shows that the night was finished.
fn Entry.has_scores(self) -> Bool {
  @first_game is not none or @best_game is not none or @bare_best > 0
}

// The longest finished game that can be restored, and the earliest of those that tie. That's
// `best_game`, unless it's been damaged or the save is an old one.
pub fn Entry.earned_game(self, night: Night) -> StoredGame? {
  spec most =
    max(score_of(@first_game, night), max(score_of(@best_game, night), @latest_game().score(night)))
  claim result
    == if most == 0 {
      none
    } else if score_of(@first_game, night) == most {
      @first_game
    } else if score_of(@best_game, night) == most {
      @best_game
    } else {
      some(@latest_game())
    }

  longer(longer(longer(none, @first_game, night), @best_game, night), @latest_game(), night)
}

fn longer(earlier: StoredGame?, later: StoredGame?, night: Night) -> StoredGame? {
  if score_of(later, night) > score_of(earlier, night) { later } else { earlier }
}

fn score_of(game: StoredGame?, night: Night) -> Int { game?.score(night) else 0 }

// The best score that has a game to show for it, or 0.
pub fn Entry.earned(self, night: Night) -> Int { score_of(@earned_game(night), night) }

// A bare best in this may be one that no game could reach.
pub fn Entry.best_score(self, night: Night) -> Int { max(@earned(night), @bare_best) }

// Makes room for another attempt, without losing a best game that's only saved as the latest one.
fn Entry.set_attempt(edit self, attempt: Attempt) {
  claim @holds(attempt) and @keeps_scores_of(old self, attempt.night)
  claim @was_played() == ((old self).was_played() or not attempt.game.dives.is_empty())
  claim @earned(attempt.night)
    == max((old self).earned(attempt.night), @latest_game().score(attempt.night))
  claim self == Entry {
    ..old self,
    attempt_number: @attempt_number,
    carried: attempt.game.carried_words(),
    sniffs: @sniffs,
    had_dives: @had_dives,
    best_game: @best_game,
  }

  if attempt.game.dives.is_empty() { @had_dives = @was_played() }
  if @earned_game(attempt.night) is some(longest) { @best_game = longest }
  @attempt_number = attempt.number
  @carried = attempt.game.carried_words()
  @sniffs = attempt.sniffs
}

// The first game is settled once a game has been finished, and an earned best never falls.
spec fn Entry.keeps_scores_of(self, earlier: Entry, night: Night) -> Bool {
  @earned(night) >= earlier.earned(night)
    and if earlier.was_finished(night) {
      @was_finished(night) and @first_game == earlier.first_game
    }
}

// The other nights are as they were, and on this one an attempt that has been replaced stays
// replaced.
spec fn Journal.keeps_nights_of(self, earlier: Journal, changed: Night) -> Bool {
  @entry_for(changed).attempt_number >= earlier.entry_for(changed).attempt_number
    and every code, entry in earlier.nights { code == changed.code() or @nights.get(code) == entry }
}

// No dive or sniff is lost from an attempt that could be restored. Unless one would be, or
// `attempt` has been replaced, that's what is saved.
spec fn Entry.has_taken(self, attempt: Attempt, before: Entry) -> Bool {
  loses_nothing = before.restore(attempt.night) is none or before.is_continued_by(attempt)
  (before.restore(attempt.night) is none or @continues(before))
    and if loses_nothing and not before.has_replaced(attempt) { @holds(attempt) }
}

// Saves `attempt` as the latest attempt, unless the saved one is ahead of it.
pub fn Journal.record(edit self, attempt: Attempt) {
  spec night = attempt.night
  spec before = (old self).entry_for(night)
  claim if before.has_replaced(attempt) { identical(self, old self) }
  claim @entry_for(night).has_taken(attempt, before)
  claim @entry_for(night).keeps_scores_of(before, night)
  claim @keeps_nights_of(old self, night)
  claim @entry_for(night).first_game == before.first_game
    and @entry_for(night).bare_best == before.bare_best
  claim @entry_for(night).carried == before.carried
    or @entry_for(night).carried == attempt.game.carried_words()
  claim if before.was_played() { @entry_for(night).was_played() }
  claim @dived == old @dived and identical(@kept_dates, old @kept_dates)

  var entry = @entry_for(attempt.night)
  if entry.has_replaced(attempt) { return }
  if entry.overtaking(attempt) is none { entry.set_attempt(attempt) }
  @put(attempt.night, entry)
}

pub type DiveOutcome = taken_back | saved | finished(is_replay: Bool)

// This is `record` for an attempt that she has just struck at, and nothing else counts a game as
// finished.
pub fn Journal.record_dive(edit self, attempt: Attempt, today: Date) -> DiveOutcome {
  spec night = attempt.night
  spec was = (old self).entry_for(night)
  spec ends_game = attempt.game.is_caught() and not was.has_replaced(attempt)

  // An attempt that was given up never comes back, and earns no score and no date.
  claim if was.has_replaced(attempt) { identical(self, old self) }

  claim @entry_for(night).has_taken(attempt, was)
  claim @entry_for(night).keeps_scores_of(was, night)
  claim @keeps_nights_of(old self, night)

  // The outcome is true, and a dive that's taken back leaves no trace.
  claim match result {
    :taken_back => identical(self, old self) and not ends_game
    :saved => @entry_for(night).holds(attempt) and not attempt.game.is_caught()
    :finished(_) => ends_game
  }

  // A date is kept by finishing its puzzle on it, and in no other way.
  claim every date: Date {
    @kept_dates.has(date)
      == (old @kept_dates.has(date)
        or (date == today and ends_game and Night.on(today).code() == night.code()))
  }

  // The night goes to the top, and the others stay in order.
  claim @dived
    == if ends_game or (not was.has_replaced(attempt) and (old self).ahead_of(attempt) is none) {
      [night.code()] + old @dived.filter(it => it != night.code())
    } else {
      old @dived
    }

  claim if ends_game and was.carried != attempt.game.carried_words() {
    result == :finished(was.was_finished(night)) and @entry_for(night).has_counted(attempt, was)
  } else {
    @entry_for(night).first_game == was.first_game and @entry_for(night).bare_best == was.bare_best
  }

  before = @entry_for(attempt.night)
  if before.has_replaced(attempt) { return :taken_back }

  // A dive that another tab got in before is taken back, unless it ended the game.
  (is_overtaken, is_last) = (before.overtaking(attempt) is not none, attempt.game.is_caught())
  if is_overtaken and not is_last { return :taken_back }

  var entry = copy before
  if not is_overtaken { entry.set_attempt(attempt) }
  outcome: DiveOutcome = if not is_last {
    :saved
  } else if before.carried == attempt.game.carried_words() {
    // Another tab made the same last dive, and the game that they share only counts once.
    :finished(before.latest_game().is_replay)
  } else {
    :finished(entry.count(attempt, before))
  }

  code = attempt.night.code()
  @put(attempt.night, entry)
  @dived.retain(it => it != code)
  @dived.insert(0, code)
  if is_last and Night.on(today).code() == code { @kept_dates.add(today) }
  outcome
}

// Whether the scores are what they should be, once `finished` has been added to those of `before`.
spec fn Entry.has_counted(self, finished: Attempt, before: Entry) -> Bool {
  (night, score) = (finished.night, finished.game.dives.size)
  game = StoredGame {
    carried: finished.game.carried_words(),
    is_replay: before.was_finished(night),
  }

  best = max(score, before.earned(night))
  @first_game == (if before.was_finished(night) { before.first_game } else { some(game) })
    and @best_game
      == (if score > before.earned(night) { some(game) } else { before.earned_game(night) })
    and @earned(night) == best
    and @bare_best
      == if before.bare_best > best and can_last(night.opening, before.bare_best) {
        before.bare_best
      } else {
        0
      }
}

// Scores a finished game against the night as it was before that was saved.
fn Entry.count(edit self, finished: Attempt, before: Entry) -> Bool {
  spec night = finished.night
  proved require finished.game.is_caught()
  proved require @first_game == before.first_game and @bare_best == before.bare_best
  proved require @carried == before.carried or @carried == finished.game.carried_words()
  claim result == before.was_finished(night) and @has_counted(finished, before)
  claim @keeps_scores_of(before, night) and @carried == old @carried and @sniffs == old @sniffs
  claim @attempt_number == old @attempt_number

  is_replay = before.was_finished(finished.night)
  game = some(StoredGame { carried: finished.game.carried_words(), is_replay })
  if @carried == game?.carried { @is_replay = is_replay }
  if not is_replay { @first_game = game }
  @best_game = longer(before.earned_game(finished.night), game, finished.night)
  if not stands(@bare_best, score_of(@best_game, finished.night), finished.night) { @bare_best = 0 }
  is_replay
}

// A bare best may be damaged, or from another list of words.
fn stands(bare_best: Int, earned: Int, night: Night) -> Bool {
  claim result == (bare_best > earned and can_last(night.opening, bare_best))

  earned < bare_best and bare_best <= longest_possible(night.opening)
}

// Gives up the saved attempt at a night, which nothing else does to an unfinished one. Its scores
// stay. `seen` is the number of the attempt that this tab shows, in case the save has been lost
// since.
pub fn Journal.start_over(edit self, night: Night, seen: Int = 0) {
  spec before = (old self).entry_for(night)
  claim every shown: Attempt {
    if before.holds(shown) or shown.number <= seen { @entry_for(night).has_replaced(shown) }
  }

  claim @entry_for(night).carried == [] and @entry_for(night).sniffs == []
  claim @entry_for(night).keeps_scores_of(before, night)
  claim @keeps_nights_of(old self, night)

  // A game that's given up counts for nothing, and the night keeps its place.
  claim @entry_for(night).earned(night) == before.earned(night)
    and @entry_for(night).was_finished(night) == before.was_finished(night)
  claim @entry_for(night).first_game == before.first_game
    and @entry_for(night).bare_best == before.bare_best
  claim @entry_for(night).was_played() == before.was_played()
  claim @dived == old @dived and identical(@kept_dates, old @kept_dates)

  var entry = @entry_for(night)
  entry.set_attempt(Attempt(night, max(entry.attempt_number, seen) + 1))
  @put(night, entry)
}

// Saves a new attempt that stands just before dive `number` of `reviewed`. It returns false, and
// saves nothing, if that would cost an unfinished attempt a dive or a sniff.
pub fn Journal.play_on(edit self, reviewed: Finish, number: Int) -> Bool {
  require 0 <= number < reviewed.game.dives.size
  spec night = reviewed.night
  spec before = (old self).entry_for(night)
  spec is_under_way = before.restore(night) is some(saved) and not saved.game.is_caught()
  claim result == (not is_under_way or before.is_continued_by(reviewed.attempt_before(number)))
  claim if result {
    @entry_for(night).holds(reviewed.attempt_before(number, @entry_for(night).attempt_number))
      and @latest == night.code()
  } else {
    identical(self, old self)
  }

  // The night counts as finished, so this attempt will be a replay.
  claim if result { @entry_for(night).was_finished(night) }

  // It costs no unfinished attempt a dive or a sniff, and it's no dive, so no score or date comes
  // of it.
  claim if is_under_way { @entry_for(night).continues(before) }
  claim @entry_for(night).keeps_scores_of(before, night) and @keeps_nights_of(old self, night)
  claim if before.was_finished(night) { @entry_for(night).earned(night) == before.earned(night) }
  claim @entry_for(night).first_game == before.first_game
    and @entry_for(night).bare_best == before.bare_best
  claim @dived == old @dived and identical(@kept_dates, old @kept_dates)

  // A finished attempt is replaced. An unfinished one that loses nothing isn't given up, but goes
  // on.
  var entry = @entry_for(reviewed.night)
  is_finished = entry.latest_attempt(reviewed.night).game.is_caught()
  attempt = reviewed.attempt_before(number, entry.attempt_number + Int(is_finished))
  if not is_finished and entry.overtaking(attempt) is not none { return false }

  // The new game has to be a replay, even if the save was lost while the review was open.
  if not entry.was_finished(attempt.night) { entry.best_game = reviewed.stored() }
  entry.set_attempt(attempt)
  @put(attempt.night, entry)
  true
}

// An attempt that can't be restored begins again.
pub fn Entry.latest_attempt(self, night: Night) -> Attempt {
  @restore(night) else Attempt(night, @attempt_number)
}

// This is none if any of the words or sniffs would be refused.
pub fn Entry.restore(self, night: Night) -> Attempt? {
  claim if result is some(attempt) { identical(attempt.night, night) and @holds(attempt) }

  var attempt = Attempt(night, @attempt_number)
  for made in 0..=@carried.size {
    if @sniffs.has(made) and not attempt.sniff() { return none }
    spelling = @carried.get(made) else break
    attempt.dive(try Word.read(spelling)) catch _ { return none }
  }

  // A sniff that was repeated, out of order or for a dive still to come hasn't been made.
  if attempt.sniffs == @sniffs { attempt } else { none }
}
