// A game that was played to its end, and the form in which one is stored for good.
import json { Json }
import ./attempt { Attempt }
import ./clue { Clue }
import ./game { Dive, Game, is_fair, spells }
import ./lasting { can_last, played_games_can_last }
import ./night { Night }
import ./word { Word }

// It's a replay if another game of the night had been finished before it.
pub type Finish { pub readonly night: Night, pub readonly game: Game, pub readonly is_replay: Bool }
  claim @game.follows(@night.opening) and @game.is_caught()

pub fn Finish.of(attempt: Attempt, is_replay: Bool) -> Finish? {
  claim (result is not none) == attempt.game.is_caught()
  claim if result is some(finish) {
    identical(finish.night, attempt.night)
      and identical(finish.game, attempt.game)
      and finish.is_replay == is_replay
  }

  if not attempt.game.is_caught() { return none }
  Finish { night: attempt.night, game: attempt.game, is_replay }
}

pub fn Finish.score(self) -> Int { @game.dives.size }

// A new attempt that stands just before dive `number` of this game, counting from 0. The earlier
// dives are made again from the night's opening, so nothing that she learned later can reach it.
pub fn Finish.attempt_before(self, number: Int, attempt_number: Int = 0) -> Attempt {
  require 0 <= number < @game.dives.size
  claim never panics except [prelude.Slice.sum]
  claim identical(result.night, @night) and result.sniffs == [] and not result.game.is_caught()
  claim result.number == attempt_number
  claim result.game.dives == @game.dives[..number]
    and result.game.hidden == @game.word_before(number)

  // She knows just what she knew then, so her count and her shadow are as they were.
  claim result.game.owl.clues == @game.clues_before(number)
  claim result.game.owl.suspects.size
    == if number == 0 { @night.opening.owl.suspects.size } else { @game.dives[number - 1].suspects }
  claim result.game.owl.target == @game.dives[number].answer.letter

  // Nothing gives away a letter that she tested in that dive or after it.
  claim every later in @game.dives[number..] {
    every given in result.game.owl.clues { given.letter != later.answer.letter }
  }

  var attempt = Attempt(@night, attempt_number)
  for made, dive in @game.dives[..number] {
    invariant @game.follows(attempt.game) and attempt.game.dives.size == made

    proof goes_on(@game, attempt.game)
    attempt.dive(dive.carried) catch _ { panic("it was allowed the first time") }
  }

  proof goes_on(@game, attempt.game)
  prove every later in number..@game.dives.size {
    every given in attempt.game.owl.clues { given.letter != @game.dives[later].answer.letter }
  } by {
    tests_a_new_letter(@game, later)
  }

  attempt
}

// Only the words are saved, and never a score, so no score can be had without the game for it.
pub data StoredGame { carried: List<Text>, is_replay: Bool = false }
pub StoredGame is Json

pub fn Finish.stored(self) -> StoredGame {
  claim spells(result.carried, @game) and result.is_replay == @is_replay

  StoredGame { carried: @game.carried_words(), is_replay: @is_replay }
}

pub fn StoredGame.restore(self, night: Night) -> Finish? {
  Finish { night, game: try finished_game(@carried, night), is_replay: @is_replay }
}

// This is 0 for a game that can't be restored.
pub fn StoredGame.score(self, night: Night) -> Int { length_of(@carried, night) }

fn length_of(carried: [Text], night: Night) -> Int {
  claim result == if finished_game(carried, night) is none { 0 } else { carried.size }
  claim finished_game(carried, night) is none or (result > 0 and can_last(night.opening, result))

  game = finished_game(carried, night) else return 0
  proof played_games_can_last(night.opening, game)
  game.dives.size
}

// This is none unless the words make a legal, finished game of that night.
fn finished_game(carried: [Text], night: Night) -> Game? {
  claim if result is some(game) { is_game_of(game, night, carried) and game.is_caught() }

  // Any game that was really finished is restored, and none that's still under way.
  claim every whole: Game {
    if is_game_of(whole, night, carried) { (result is not none) == whole.is_caught() }
  }

  var game = copy night.opening
  for made, spelling in carried {
    invariant game.follows(night.opening) and spells(carried[..made], game)
    invariant every whole: Game {
      if is_game_of(whole, night, carried) { whole.follows(game) }
    }

    prove every whole: Game {
      if is_game_of(whole, night, carried) { is_next_dive(whole.dives[made], game) }
    } by {
      if is_game_of(whole, night, carried) { goes_on(whole, game) }
    }

    game.dive(try Word.read(spelling)) catch _ { return none }
  }

  if game.is_caught() { game } else { none }
}

spec fn is_game_of(game: Game, night: Night, carried: [Text]) -> Bool {
  game.follows(night.opening) and spells(carried, game)
}

// Whether `game` would accept this dive's word, and record just this dive.
spec fn is_next_dive(dive: Dive, game: Game) -> Bool {
  not game.is_caught()
    and game.allows(dive.carried)
    and dive.answer == Clue(dive.carried, game.owl.target)
    and dive.suspects == game.owl.count_after(dive.answer)
}

// The owl is predictable, so the words of a game always lead to the same dives.
proof fn goes_on(whole: Game, part: Game) {
  require whole.follows(part), part.dives.size < whole.dives.size
  claim is_next_dive(whole.dives[part.dives.size], part)

  made = part.dives.size
  prove whole.clues_before(made) == part.owl.clues and whole.word_before(made) == part.hidden
  prove is_fair(whole.dives[made], part.hidden, part.owl.lexicon.words, part.owl.clues)
}

// Testing a letter again would rule nothing out, and every dive rules something out.
proof fn tests_a_new_letter(game: Game, number: Int) {
  require 0 <= number < game.dives.size
  claim every given in game.clues_before(number) {
    given.letter != game.dives[number].answer.letter
  }

  (dive, clues) = (game.dives[number], game.clues_before(number))
  prove is_fair(dive, game.word_before(number), game.owl.lexicon.words, clues)
  prove not clues.has(dive.answer)
}
