// How a game begins. On a dark night the owl knows nothing yet. On a moonlit night she has glimpsed
// one letter of the word, which sends each game to a different part of the lexicon.
import random
import time { Date }
import ./clue { Clue }
import ./game { Game }
import ./lexicon { built_in }
import ./schedule { puzzle_on }
import ./word { Letter, Word, read_letter, word_size }

// A night that's picked for the player has at least this much room to move in.
const least_ways_out = 12
const least_suspects = 60

pub type Night { pub readonly glimpsed: Letter?, pub readonly opening: Game }
  claim not @opening.is_caught() and @opening.dives == []
  claim @opening.owl.lexicon.words == built_in.words
  // All that she knows is where the glimpsed letter is, and the word has that letter.
  claim match @glimpsed {
    some(letter) =>
      @opening.owl.clues == [Clue(@opening.hidden, letter)] and @opening.hidden.letters.has(letter)
    none => @opening.owl.clues == []
  }

// This is none if the word is unknown or lacks the letter, or if the glimpse would give it away.
pub fn Night.of(start: Word, glimpsed: Letter? = none) -> Night? {
  claim if result is some(night) { night.opening.hidden == start and night.glimpsed == glimpsed }
  claim (result is not none)
    == (built_in.words.has(start) and match glimpsed {
      some(letter) =>
        start.letters.has(letter) and built_in.words.count(it => Clue(start, letter).fits(it)) > 1
      none => built_in.words.size > 1
    })

  var known = List<Clue>()
  if glimpsed is some(letter) { known.push(Clue(start, letter)) }
  if not known.all(it => it.is_hit()) { return none }
  opening = try Game.begin(built_in, start, known)
  if opening.is_caught() { return none }
  Night { glimpsed, opening }
}

// A short name for links and saved games, such as "snowy", or "frost-r" if she glimpsed the R.
pub fn Night.code(self) -> Text {
  glimpse = if @glimpsed is some(letter) { "-{Char(letter)}" } else { "" }
  @opening.hidden.text().lower_ascii() + glimpse
}

// Two nights never share a code, so one is never saved in the other's place.
pub proof fn codes_differ(one: Night, other: Night) {
  require one.code() == other.code()
  claim one.opening.hidden == other.opening.hidden and one.glimpsed == other.glimpsed
}

pub fn Night.read(code: Str) -> Night? {
  (spelling, glimpse) = code.cut('-')
  start = try Word.read(spelling)
  letter = glimpse else return Night.of(start)
  Night.of(start, try read_letter(letter))
}

// The same seed always gives the same night.
pub fn Night.drawn(seed: Int, is_moonlit: Bool) -> Night {
  var lots = random.new(seed)
  loop {
    start = built_in.words[lots.below(built_in.words.size)]
    glimpsed = if is_moonlit { some(start.letters[lots.below(word_size)]) } else { none }
    night = Night.of(start, glimpsed) else continue
    if night.is_worth_playing() { return night }
  }
}

// Everyone gets the same night on the same date. One that's outside the schedule is drawn, and may
// be another date's too.
pub fn Night.on(date: Date) -> Night {
  claim if puzzle_on(date) is some(listed) {
    result.opening.hidden == listed.start and result.glimpsed == listed.glimpsed
  }

  puzzle = puzzle_on(date) else return Night.drawn(date.day_number(), is_moonlit: true)
  Night.of(puzzle.start, puzzle.glimpsed) else panic("each puzzle in puzzles.txt is a night")
}

// No two dates from 13 December 2026 to the end of 2036 have the same puzzle.
pub proof fn puzzles_differ(earlier: Date, later: Date) {
  require Date { year: 2026, month: 12, day: 13 }.day_number() <= earlier.day_number()
  require earlier.day_number() < later.day_number()
  require later.day_number() <= Date { year: 2036, month: 12, day: 31 }.day_number()
  claim if Night.on(earlier) returns one and Night.on(later) returns other {
    one.opening.hidden != other.opening.hidden or one.glimpsed != other.glimpsed
  }
}

// Words that end in S are mostly plurals, which would make a third of all nights feel alike.
fn Night.is_worth_playing(self) -> Bool {
  @opening.hidden.letters[word_size - 1] != 's'
    and @opening.owl.suspects.size >= least_suspects
    and @opening.ways_out() >= least_ways_out
}
