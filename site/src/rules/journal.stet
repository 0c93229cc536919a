// What's kept between visits. A game is saved as its words and sniffs, and is restored by playing
// them again, so no saved game can get around the rules.
import json { Json }
import time { Date }
import ./attempt { Attempt }
import ./finish { Kept }
import ./game { Game }
import ./hindsight { longest_possible }
import ./lasting { can_last }
import ./night { Night }
import ./word { Word }

// One night. `carried` and `sniffs` are its latest try, where `sniffs` has the number of dives that
// had been made at each sniff. Once that try is finished, `is_replay` says whether another game was
// finished first. `had_dives` remembers the dives of a try that was given up. `bare_best` is a best
// score from before games were kept, or else 0.
pub data Entry {
  carried: List<Text> = [],
  sniffs: List<Int> = [],
  is_replay: Bool = false,
  had_dives: Bool = false,
  first_game: Kept? = none,
  best_game: Kept? = none,
  bare_best: Int = 0,
}

pub Entry is Json { bare_best as "best" }

// The nights are named by their codes, and `dived` has those in order of their latest dives, the
// latest first. `unread` is the text that this was read from, if some of it had to be left out.
pub data Journal {
  latest: Text = "",
  nights: Map<Text, Entry> = Map(),
  dived: List<Text> = [],
  kept_dates: Set<Date> = Set(),
  unread: Text? = none,
}

pub Journal is Json { skip unread }

pub fn Journal.entry_for(self, night: Night) -> Entry { @nights.get(night.code()) else Entry {} }

// Whether this entry has all of the dives and sniffs that `earlier` has, and perhaps some more.
spec fn Entry.continues(self, earlier: Entry) -> Bool {
  earlier.carried.size <= @carried.size
    and (every number, spelling in earlier.carried {
      Word.read(@carried[number]) == Word.read(spelling)
    })
    and earlier.sniffs.size <= @sniffs.size
    and @sniffs[..earlier.sniffs.size] == earlier.sniffs
}

// Whether `attempt` has just these words and sniffs.
spec fn Entry.holds(self, attempt: Attempt) -> Bool {
  @sniffs == attempt.sniffs and @has_words_of(attempt.game)
}

pub spec fn Entry.has_words_of(self, game: Game) -> Bool {
  @carried.size == game.dives.size
    and every number, dive in game.dives { Word.read(@carried[number]) == dive.carried }
}

fn Entry.of(attempt: Attempt) -> Entry {
  claim result.holds(attempt)

  Entry { carried: attempt.game.dives.map(it => it.carried.text()), sniffs: attempt.sniffs }
}

fn Entry.leads_to(self, later: Entry) -> Bool {
  claim result == later.continues(self)

  later.carried.map(it => Word.read(it)).starts_with(@carried.map(it => Word.read(it)))
    and later.sniffs.starts_with(@sniffs)
}

// The saved try at this night, if it has a dive or a sniff that `attempt` lacks. Another tab may
// have made it.
pub fn Journal.ahead_of(self, attempt: Attempt) -> Attempt? {
  entry = @entry_for(attempt.night)
  if entry.leads_to(Entry.of(attempt)) { none } else { entry.replay(attempt.night) }
}

// The latest try, as it would be kept. An old save doesn't say whether that was a replay, but it
// must have been if the best is longer.
pub fn Entry.latest_game(self) -> Kept {
  Kept { carried: @carried, is_replay: @is_replay or @carried.size < @bare_best }
}

// Whether a dive has ever been made on this night.
pub fn Entry.was_played(self) -> Bool { @had_dives or not @carried.is_empty() or @has_scores() }

pub fn Entry.was_finished(self, night: Night) -> Bool {
  @has_scores() or @latest_game().score(night) > 0
}

// A kept game that has been damaged still shows that the night was finished.
fn Entry.has_scores(self) -> Bool {
  @first_game is not none or @best_game is not none or @bare_best > 0
}

// The longest finished game that can be restored, and the earliest of those that tie. That's
// `best_game`, unless it's been damaged or the save is an old one.
pub fn Entry.longest_game(self, night: Night) -> Kept? {
  var longest: Kept? = none, most = 0
  for found in [@first_game, @best_game, some(@latest_game())] {
    kept = found else continue
    score = kept.score(night)
    if score > most { (longest, most) = (kept, score) }
  }

  longest
}

// The best score that has a game to show for it, or 0.
pub fn Entry.earned(self, night: Night) -> Int { @longest_game(night)?.score(night) else 0 }

// A bare best in this may be one that no game could reach.
pub fn Entry.best_score(self, night: Night) -> Int { max(@earned(night), @bare_best) }

// Makes room for another try, without losing a best game that's only saved as the latest one.
fn Entry.set_try(edit self, attempt: Attempt) {
  if @longest_game(attempt.night) is some(longest) { @best_game = longest }
  saved = Entry.of(attempt)
  (@carried, @sniffs) = (saved.carried, saved.sniffs)
}

// Saves `attempt` as the latest try, unless the saved one is ahead of it.
pub fn Journal.record(edit self, attempt: Attempt) {
  spec before = (old self).entry_for(attempt.night)

  // Whichever attempt is saved, no dive or sniff is lost from a game that could be restored.
  claim before.replay(attempt.night) is none or @entry_for(attempt.night).continues(before)

  // Unless it would lose one, the attempt is what's saved.
  claim if before.replay(attempt.night) is none or Entry.of(attempt).continues(before) {
    @entry_for(attempt.night).holds(attempt)
  }

  // No other night is touched.
  claim every code, entry in old @nights {
    code == attempt.night.code() or @nights.get(code) == entry
  }

  var entry = @entry_for(attempt.night)
  if @ahead_of(attempt) is none { entry.set_try(attempt) }
  @latest = attempt.night.code()
  @nights[attempt.night.code()] = entry
}

// This is `record` for an attempt that she has just struck at, and nothing else counts a game as
// finished. It returns whether that game is a replay.
pub fn Journal.record_dive(edit self, attempt: Attempt, today: Date) -> Bool {
  // A dive that another tab got in before is taken back, unless it ended the game.
  if not attempt.game.is_caught() and @ahead_of(attempt) is not none { return false }

  code = attempt.night.code()
  before = @entry_for(attempt.night)
  @record(attempt)
  @dived.retain(it => it != code)
  @dived.insert(0, code)
  if not attempt.game.is_caught() { return false }
  if Night.on(today).code() == code { @kept_dates.add(today) }

  // Another tab may have made the same last dive, and the game that they share only counts once.
  carried = Entry.of(attempt).carried
  if before.carried == carried { return before.latest_game().is_replay }

  finished = Kept { carried, is_replay: before.was_finished(attempt.night) }
  var entry = @entry_for(attempt.night)
  if entry.carried == carried { entry.is_replay = finished.is_replay }
  if not finished.is_replay { entry.first_game = finished }
  earned = before.earned(attempt.night)
  if carried.size > earned { entry.best_game = finished }
  if not stands(entry.bare_best, max(earned, carried.size), attempt.night) { entry.bare_best = 0 }
  @nights[code] = entry
  finished.is_replay
}

// A bare best may be damaged, or from another list of words.
fn stands(bare_best: Int, earned: Int, night: Night) -> Bool {
  claim result == (bare_best > earned and can_last(night.opening, bare_best))

  earned < bare_best and bare_best <= longest_possible(night.opening)
}

// Gives up the saved try at a night, which nothing else does. Its scores stay.
pub fn Journal.start_over(edit self, night: Night) {
  claim @entry_for(night).carried == [] and @entry_for(night).sniffs == []
  claim every code, entry in old @nights { code == night.code() or @nights.get(code) == entry }

  var entry = @entry_for(night)
  entry.had_dives = entry.was_played()
  entry.set_try(Attempt(night))
  @latest = night.code()
  @nights[night.code()] = entry
}

// This is none if any of the words or sniffs would be refused.
pub fn Entry.replay(self, night: Night) -> Attempt? {
  claim if result is some(attempt) { identical(attempt.night, night) and @holds(attempt) }

  var attempt = Attempt(night)
  for made in 0..=@carried.size {
    if @sniffs.has(made) and not attempt.sniff() { return none }
    spelling = @carried.get(made) else break
    attempt.dive(try Word.read(spelling)) catch _ { return none }
  }

  // A sniff that was repeated, out of order or for a dive still to come hasn't been made.
  if attempt.sniffs == @sniffs { attempt } else { none }
}
