// All that's saved of one night. Its parts restore its latest attempt, settle which tab's attempt
// wins, score its games, and allow for old saves.
import json { Json }
import ./attempt { Attempt }
import ./finish { StoredGame }
import ./game { spells }
import ./hindsight { longest_possible }
import ./lasting { can_last }
import ./night { Night }
import ./word { Word }

part entry/old_saves, entry/restoring, entry/scoring, entry/tabs

pub data Entry {
  // The latest attempt. `sniffs` has the number of dives that had been made at each sniff. Once
  // it's finished, `is_replay` says whether another game was finished first.
  attempt_number: Int = 0,
  carried: List<Text> = [],
  sniffs: List<Int> = [],
  is_replay: Bool = false,

  // What's left of all the attempts. `had_dives` remembers the dives of one that's gone, and
  // `bare_best` is 0 unless the save is an old one.
  had_dives: Bool = false,
  first_game: StoredGame? = none,
  best_game: StoredGame? = none,
  bare_best: Int = 0,
}

pub Entry is Json {
  attempt_number as "try_number"
  bare_best as "best"
}

// Whether a dive has ever been made on this night, even in an attempt that was given up.
pub fn Entry.was_dived_on(self) -> Bool {
  @had_dives or not @carried.is_empty() or @stores_a_score()
}

// Whether `attempt` is the latest one, with just these words and sniffs.
internal spec fn Entry.holds(self, attempt: Attempt) -> Bool {
  @attempt_number == attempt.number and @sniffs == attempt.sniffs and spells(@carried, attempt.game)
}

// Makes room for another attempt, without losing a best game that's only saved as the latest one.
internal fn Entry.set_attempt(edit self, attempt: Attempt) {
  claim @holds(attempt) and @keeps_scores_of(old self, attempt.night)
  claim @was_dived_on() == ((old self).was_dived_on() or not attempt.game.dives.is_empty())
  claim @earned_score(attempt.night)
    == max((old self).earned_score(attempt.night), @latest_game().score(attempt.night))
  claim self == Entry {
    ..old self,
    attempt_number: @attempt_number,
    carried: attempt.game.carried_words(),
    sniffs: @sniffs,
    had_dives: @had_dives,
    best_game: @best_game,
  }

  if attempt.game.dives.is_empty() { @had_dives = @was_dived_on() }
  if @earned_game(attempt.night) is some(longest) { @best_game = longest }
  @attempt_number = attempt.number
  @carried = attempt.game.carried_words()
  @sniffs = attempt.sniffs
}
