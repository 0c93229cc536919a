// A game that was played to its end, and the form in which one is kept for good.
import json { Json }
import ./attempt { Attempt }
import ./game { Game }
import ./journal { Entry }
import ./night { Night }

// It's a replay if another game of the night had been finished before it.
pub type Finish { pub readonly night: Night, pub readonly game: Game, pub readonly is_replay: Bool }
  claim @game.follows(@night.opening) and @game.is_caught()

pub fn Finish.of(attempt: Attempt, is_replay: Bool) -> Finish? {
  claim (result is not none) == attempt.game.is_caught()
  claim if result is some(finish) {
    identical(finish.night, attempt.night)
      and identical(finish.game, attempt.game)
      and finish.is_replay == is_replay
  }

  if not attempt.game.is_caught() { return none }
  Finish { night: attempt.night, game: attempt.game, is_replay }
}

pub fn Finish.score(self) -> Int { @game.dives.size }

// Only the words are saved, and never a score, so no score can be had without the game for it.
pub data Kept { carried: List<Text>, is_replay: Bool = false }
pub Kept is Json

// This is none unless the words make a legal, finished game of that night.
pub fn Kept.replay(self, night: Night) -> Finish? {
  claim if result is some(finish) {
    identical(finish.night, night)
      and finish.is_replay == @is_replay
      and Entry { carried: @carried }.has_words_of(finish.game)
  }

  Finish.of(try Entry { carried: @carried }.replay(night), @is_replay)
}

// This is 0 for a game that can't be restored.
pub fn Kept.score(self, night: Night) -> Int { @replay(night)?.score() else 0 }
