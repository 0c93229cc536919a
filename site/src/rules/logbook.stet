// What the logbook says about the saved nights. Every figure is worked out from the saved games.
import ./finish { Finish }
import ./hindsight { longest_possible }
import ./journal { Entry, Journal }
import ./night { Night }

// A bare best is from an old save, which has no game to show for it.
pub type Best = earned(Finish) | bare(Int)

pub fn Best.score(self) -> Int {
  match self {
    :earned(finish) => finish.score()
    :bare(score) => score
  }
}

// A score is none if its game is damaged, or was played before games were kept.
pub data Scores { first: Finish?, best: Best?, longest: Int }

pub fn Scores.is_perfect(self) -> Bool { @best?.score() == @longest }

// This is none until a game has been finished, so that the longest isn't given away.
pub fn scores_of(entry: Entry, night: Night) -> Scores? {
  if not entry.was_finished(night) { return none }
  longest = longest_possible(night.opening)
  earned = entry.longest_game(night)?.replay(night)
  best: Best? = if (earned?.score() else 0) < entry.bare_best <= longest {
    :bare(entry.bare_best)
  } else {
    earned.map(it => Best.earned(it))
  }

  Scores { first: entry.first_game?.replay(night), best, longest }
}

// The dives of the try that's under way, if one is.
pub fn dives_so_far(entry: Entry, night: Night) -> Int? {
  game = (try entry.replay(night)).game
  if game.dives.is_empty() or game.is_caught() { none } else { game.dives.size }
}

// The codes of the nights on which a dive has been made, the latest dive first. Those that have had
// none since the order was first saved come last, alphabetically.
pub fn listed_nights(journal: Journal) -> List<Text> {
  ranks = Map.of(List.filled_by(journal.dived.size, at => at), at => (journal.dived[at], at))
  played = journal.nights.keys().filter(code => journal.nights[code].was_played())
  played.sorted_by(code => (ranks.get(code) else journal.dived.size, code[..]))
}
