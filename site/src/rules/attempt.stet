// One attempt at a night: its game, and the sniffs that have been spent on it. The page calls it a
// try, which no name here can be, since that's a keyword.
import ./clue { Clue }
import ./game { Dive, Game }
import ./night { Night }
import ./word { Word }

const sniffs_a_night = 3

// A later attempt at the same night has a higher `number`. For each sniff so far, `sniffs` has the
// number of dives that had been made by then.
pub type Attempt {
  pub readonly night: Night,
  pub readonly number: Int,
  pub readonly game: Game,
  pub readonly sniffs: List<Int>,
}
  claim @game.follows(@night.opening)
  // There are three sniffs at most, and at most one before each dive.
  claim @sniffs.size <= 3
  claim every made in @sniffs { 0 <= made <= @game.dives.size }
  claim every later in 0..@sniffs.size {
    every earlier in 0..later { @sniffs[earlier] < @sniffs[later] }
  }
  // No sniff is spent where there's nothing to find.
  claim if @sniffs.has(@game.dives.size) { has_way_out(@game) }
  claim every method { @number == old @number }

spec fn has_way_out(game: Game) -> Bool {
  game.owl.lexicon.words.count(it => game.allows(it) and it != game.hidden) > 0
}

pub fn Attempt.new(take night: Night, number: Int = 0) -> Attempt {
  claim identical(result.night, night)
    and result.number == number
    and identical(result.game, night.opening)
    and result.sniffs == []

  Attempt { game: night.opening, night, number, sniffs: [] }
}

pub fn Attempt.sniffs_left(self) -> Int {
  claim result == 3 - @sniffs.size and 0 <= result <= 3

  sniffs_a_night - @sniffs.size
}

// Whether a sniff has been spent on the coming dive.
pub fn Attempt.has_sniffed(self) -> Bool { @sniffs.has(@game.dives.size) }

pub fn Attempt.can_sniff(self) -> Bool {
  claim result == (@sniffs.size < 3 and not @sniffs.has(@game.dives.size) and has_way_out(@game))

  @sniffs_left() > 0 and not @has_sniffed() and @game.ways_out() > 0
}

// Returns false if no sniff can be made now.
pub fn Attempt.sniff(edit self) -> Bool {
  claim result == (old self).can_sniff()
  claim @sniffs == if result { old @sniffs + [@game.dives.size] } else { old @sniffs }
  claim identical(@game, old @game) and identical(@night, old @night)

  if not @can_sniff() { return false }
  @sniffs.push(@game.dives.size)
  true
}

pub fn Attempt.dive(edit self, next: Word) {
  claim succeeds == (not (old @game).is_caught() and (old @game).allows(next))
  claim if fails { identical(self, old self) }
  claim if succeeds {
    @game.dives
      == old @game.dives + [
        Dive {
          carried: next,
          answer: Clue(next, old @game.owl.target),
          suspects: @game.owl.suspects.size,
        },
      ]
  }

  claim @sniffs == old @sniffs and identical(@night, old @night)

  @game.dive(next)
}
