// A night's first and best games, and how a game that has just been finished changes them.
part of entry

// Whether a game has ever been finished on this night. An old save may only show that by its latest
// attempt, which then has to be played again.
pub fn Entry.was_finished(self, night: Night) -> Bool {
  claim result
    == (@earned_score(night) > 0
      or @bare_best > 0
      or @first_game is not none
      or @best_game is not none)

  @stores_a_score() or @latest_game().score(night) > 0
}

// A stored game that has been damaged still shows that the night was finished.
fn Entry.stores_a_score(self) -> Bool {
  @first_game is not none or @best_game is not none or @bare_best > 0
}

// The longest finished game that can be restored, and the earliest of those that tie. That's
// `best_game`, unless it's been damaged or the save is an old one.
pub fn Entry.earned_game(self, night: Night) -> StoredGame? {
  spec most =
    max(score_of(@first_game, night), max(score_of(@best_game, night), @latest_game().score(night)))
  claim result
    == if most == 0 {
      none
    } else if score_of(@first_game, night) == most {
      @first_game
    } else if score_of(@best_game, night) == most {
      @best_game
    } else {
      some(@latest_game())
    }

  longer(longer(longer(none, @first_game, night), @best_game, night), @latest_game(), night)
}

fn longer(earlier: StoredGame?, later: StoredGame?, night: Night) -> StoredGame? {
  if score_of(later, night) > score_of(earlier, night) { later } else { earlier }
}

fn score_of(game: StoredGame?, night: Night) -> Int { game?.score(night) else 0 }

// The best score that has a game to show for it, or 0.
pub fn Entry.earned_score(self, night: Night) -> Int { score_of(@earned_game(night), night) }

// Scores a finished game against the night as it was before that was saved.
internal fn Entry.count(edit self, finished: Attempt, before: Entry) -> Bool {
  spec night = finished.night
  proved require finished.game.is_caught()
  proved require @first_game == before.first_game and @bare_best == before.bare_best
  proved require @carried == before.carried or @carried == finished.game.carried_words()
  claim result == before.was_finished(night) and @has_counted(finished, before)
  claim @keeps_scores_of(before, night) and @carried == old @carried and @sniffs == old @sniffs
  claim @attempt_number == old @attempt_number

  is_replay = before.was_finished(finished.night)
  game = some(StoredGame { carried: finished.game.carried_words(), is_replay })
  if @carried == game?.carried { @is_replay = is_replay }
  if not is_replay { @first_game = game }
  @best_game = longer(before.earned_game(finished.night), game, finished.night)
  earned = score_of(@best_game, finished.night)
  verdict = judge_bare_best(@bare_best, earned, () => longest_possible(finished.night.opening))
  if verdict != :stands { @bare_best = 0 }
  is_replay
}

// Whether the scores are what they should be, once `finished` has been added to those of `before`.
internal spec fn Entry.has_counted(self, finished: Attempt, before: Entry) -> Bool {
  (night, score) = (finished.night, finished.game.dives.size)
  game = StoredGame {
    carried: finished.game.carried_words(),
    is_replay: before.was_finished(night),
  }

  best = max(score, before.earned_score(night))
  @first_game == (if before.was_finished(night) { before.first_game } else { some(game) })
    and @best_game
      == (if score > before.earned_score(night) { some(game) } else { before.earned_game(night) })
    and @earned_score(night) == best
    and @bare_best
      == if before.bare_best > best and can_last(night.opening, before.bare_best) {
        before.bare_best
      } else {
        0
      }
}

// The first game is settled once a game has been finished, and an earned best never falls.
internal spec fn Entry.keeps_scores_of(self, earlier: Entry, night: Night) -> Bool {
  @earned_score(night) >= earlier.earned_score(night)
    and if earlier.was_finished(night) {
      @was_finished(night) and @first_game == earlier.first_game
    }
}
