// What the logbook says about the saved nights. Every figure is worked out from the saved games.
import ./entry { Entry, judge_bare_best }
import ./finish { Finish }
import ./hindsight { longest_possible }
import ./journal { Journal }
import ./lasting { can_last, is_most_near }
import ./night { Night }

// A bare best is from an old save, which has no game to show for it.
pub type Best = earned(Finish) | bare(Int)

pub fn Best.score(self) -> Int {
  match self {
    :earned(finish) => finish.score()
    :bare(score) => score
  }
}

// A score is none if its game is damaged, or was played before games were stored.
pub data Scores { first: Finish?, best: Best?, longest: Int }

pub fn Scores.is_perfect(self) -> Bool { @best?.score() == @longest }

// This is none until a game has been finished, so that the longest isn't given away.
pub fn scores_of(entry: Entry, night: Night) -> Scores? {
  claim (result is not none) == entry.was_finished(night)
  claim if result is some(scores) { are_true(scores, entry, night) }

  if not entry.was_finished(night) { return none }
  longest = longest_possible(night.opening)
  earned = entry.earned_game(night)?.restore(night)
  verdict = judge_bare_best(entry.bare_best, earned?.score() else 0, () => longest)
  best: Best? = if verdict == :stands {
    :bare(entry.bare_best)
  } else {
    earned.map(it => Best.earned(it))
  }

  Scores { first: entry.first_game?.restore(night), best, longest }
}

// A Finish is a legal, finished game, so each score but a bare one has such a game of this night.
spec fn are_true(scores: Scores, entry: Entry, night: Night) -> Bool {
  bare_stands =
    entry.bare_best > entry.earned_score(night) and can_last(night.opening, entry.bare_best)
  is_most_near(night.opening.owl.suspects, night.opening.hidden, scores.longest)
    and (scores.best?.score() else 0) <= scores.longest
    and scores.first?.score() == entry.first_game?.restore(night)?.score()
    and (if scores.first is some(finish) { identical(finish.night, night) })
    and match scores.best {
      some(:earned(finish)) => identical(finish.night, night)
        and finish.score() == entry.earned_score(night)
        and not bare_stands
      some(:bare(score)) => score == entry.bare_best and bare_stands
      none => entry.earned_score(night) == 0 and not bare_stands
    }
}

// The best score that a review compares its game with, where `longest` is the longest possible. It
// names none while the save has a bare best that no game could reach.
pub fn best_to_compare(entry: Entry, night: Night, longest: Int) -> Int? {
  spec highest = max(entry.earned_score(night), entry.bare_best)
  claim if entry.earned_score(night) <= longest {
    result == if highest <= longest { some(highest) } else { none }
  }

  earned = entry.earned_score(night)
  match judge_bare_best(entry.bare_best, earned, () => longest) {
    :matched => earned
    :stands => entry.bare_best
    :impossible => none
  }
}

// The dives of the attempt that's under way, if one is.
pub fn dives_so_far(entry: Entry, night: Night) -> Int? {
  game = (try entry.restore(night)).game
  if game.dives.is_empty() or game.is_caught() { none } else { game.dives.size }
}

// The codes of the nights on which a dive has been made, the latest dive first. Those that have had
// none since the order was first saved come last, alphabetically.
pub fn listed_nights(journal: Journal) -> List<Text> {
  claim is_permutation(
    result,
    journal.nights.keys().filter(it => journal.nights[it].was_dived_on()),
  )

  ranks = Map.of(List.filled_by(journal.dived.size, at => at), at => (journal.dived[at], at))
  played = journal.nights.keys().filter(code => journal.nights[code].was_dived_on())
  played.sorted_by(code => (ranks.get(code) else journal.dived.size, code[..]))
}
