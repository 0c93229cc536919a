// What's kept between visits. A game is saved as its words and sniffs, and is restored by playing
// them again, so no saved game can get around the rules.
import json { Json }
import ./attempt { Attempt }
import ./hindsight { longest_possible }
import ./lasting { can_last, played_games_can_last }
import ./night { Night }
import ./word { Word }

// The latest try at one night. `sniffs` has the number of dives that had been made at each sniff,
// and `best` is the longest of all the finished tries.
pub data Entry { carried: List<Text> = [], sniffs: List<Int> = [], best: Int = 0 }
pub Entry is Json

// The nights are named by their codes. `unread` is the text that this was read from, if some of it
// had to be left out.
pub data Journal { latest: Text = "", nights: Map<Text, Entry> = Map(), unread: Text? = none }
pub Journal is Json { skip unread }

pub fn Journal.entry_for(self, night: Night) -> Entry { @nights.get(night.code()) else Entry {} }

// Whether this entry has all of the dives and sniffs that `earlier` has, and perhaps some more.
spec fn Entry.continues(self, earlier: Entry) -> Bool {
  earlier.carried.size <= @carried.size
    and (every number, spelling in earlier.carried {
      Word.read(@carried[number]) == Word.read(spelling)
    })
    and earlier.sniffs.size <= @sniffs.size
    and @sniffs[..earlier.sniffs.size] == earlier.sniffs
}

// Whether `attempt` has just these words and sniffs.
spec fn Entry.holds(self, attempt: Attempt) -> Bool {
  @sniffs == attempt.sniffs
    and @carried.size == attempt.game.dives.size
    and every number, dive in attempt.game.dives { Word.read(@carried[number]) == dive.carried }
}

fn Entry.of(attempt: Attempt) -> Entry {
  claim result.holds(attempt)

  Entry { carried: attempt.game.dives.map(it => it.carried.text()), sniffs: attempt.sniffs }
}

fn Entry.leads_to(self, later: Entry) -> Bool {
  claim result == later.continues(self)

  later.carried.map(it => Word.read(it)).starts_with(@carried.map(it => Word.read(it)))
    and later.sniffs.starts_with(@sniffs)
}

// The saved try at this night, if it has a dive or a sniff that `attempt` lacks. Another tab may
// have made it.
pub fn Journal.ahead_of(self, attempt: Attempt) -> Attempt? {
  entry = @entry_for(attempt.night)
  if entry.leads_to(Entry.of(attempt)) { none } else { entry.replay(attempt.night) }
}

// Saves `attempt`, unless the saved game is ahead of it.
pub fn Journal.record(edit self, attempt: Attempt) {
  spec before = (old self).entry_for(attempt.night)

  // Whichever attempt is saved, no dive or sniff is lost from a game that could be restored.
  claim before.replay(attempt.night) is none or @entry_for(attempt.night).continues(before)

  // Unless it would lose one, the attempt is what's saved.
  claim if before.replay(attempt.night) is none or Entry.of(attempt).continues(before) {
    @entry_for(attempt.night).holds(attempt)
  }

  // No other night is touched.
  claim every code, entry in old @nights {
    code == attempt.night.code() or @nights.get(code) == entry
  }

  // A best score only gives way to a finished game, and to a shorter one only if it's impossible.
  claim @entry_for(attempt.night).best
    == if not attempt.game.is_caught() {
      before.best
    } else if can_last(attempt.night.opening, before.best) {
      max(before.best, attempt.game.dives.size)
    } else {
      attempt.game.dives.size
    }

  // Once a game is finished, the best score is one that the night really allows.
  claim if attempt.game.is_caught() {
    can_last(attempt.night.opening, @entry_for(attempt.night).best)
  }

  var entry = @entry_for(attempt.night)
  if @ahead_of(attempt) is none { entry = Entry { ..Entry.of(attempt), best: entry.best } }
  if attempt.game.is_caught() { entry.best = best_after(attempt, entry.best) }
  @latest = attempt.night.code()
  @nights[attempt.night.code()] = entry
}

// A saved best is a bare number, so it may be damaged, or from another list of words.
fn best_after(finished: Attempt, saved_best: Int) -> Int {
  require finished.game.is_caught()
  claim can_last(finished.night.opening, result)
  claim result
    == if can_last(finished.night.opening, saved_best) {
      max(saved_best, finished.game.dives.size)
    } else {
      finished.game.dives.size
    }

  proof played_games_can_last(finished.night.opening, finished.game)
  score = finished.game.dives.size
  if score < saved_best and saved_best <= longest_possible(finished.night.opening) {
    saved_best
  } else {
    score
  }
}

// Gives up the saved try at a night, which nothing else does. Its best score stays.
pub fn Journal.start_over(edit self, night: Night) {
  claim @entry_for(night) == Entry { best: (old self).entry_for(night).best }
  claim every code, entry in old @nights { code == night.code() or @nights.get(code) == entry }

  @latest = night.code()
  @nights[night.code()] = Entry { best: @entry_for(night).best }
}

// This is none if any of the words or sniffs would be refused.
pub fn Entry.replay(self, night: Night) -> Attempt? {
  claim if result is some(attempt) { identical(attempt.night, night) and @holds(attempt) }

  var attempt = Attempt(night)
  for made in 0..=@carried.size {
    if @sniffs.has(made) and not attempt.sniff() { return none }
    spelling = @carried.get(made) else break
    attempt.dive(try Word.read(spelling)) catch _ { return none }
  }

  // A sniff that was repeated, out of order or for a dive still to come hasn't been made.
  if attempt.sniffs == @sniffs { attempt } else { none }
}
