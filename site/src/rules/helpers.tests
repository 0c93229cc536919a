import time { Date }
import ./attempt { Attempt }
import ./game { Game }
import ./journal { DiveOutcome, Journal }
import ./lexicon { Lexicon }
import ./night { Night }
import ./word { Word }

pub fn spelled(text: Str) -> Word { Word.read(text) else panic("{text} isn't five letters") }

pub fn lexicon_of(text: Str) -> Lexicon { Lexicon.read(text) else panic("a bad list of words") }

pub fn spellings(words: [Word]) -> Text { words.map(it => it.text()).join(" ") }

pub fn game_of(words: Lexicon, start: Str) -> Game {
  Game.begin(words, spelled(start)) else panic("{start} isn't in the lexicon")
}

pub fn night_of(code: Str) -> Night { Night.read(code) else panic("{code} isn't a night") }

pub fn date_of(year: Int, month: Int, day: Int) -> Date {
  Date.of(year, month, day) else panic("{year}-{month}-{day} isn't a date")
}

// This is for a dive whose date doesn't matter.
pub const any_day = date_of(2027, 1, 1)

// A question mark is a sniff.
pub fn played(night: Night, steps: Str, attempt_number: Int = 0) -> Attempt {
  var attempt = Attempt(night, attempt_number)
  for step in steps.words() {
    if step == "?" { expect attempt.sniff() } else { attempt.dive(spelled(step)) }
  }

  attempt
}

// The night's latest attempt, as a tab that had made these steps in it would have it.
pub fn latest_in(journal: Journal, code: Str, steps: Str) -> Attempt {
  played(night_of(code), steps, journal.entry_for(night_of(code)).attempt_number)
}

// Begins a night again, and saves an attempt at it as its last dive would.
pub fn play_in(edit journal: Journal, code: Str, steps: Str) -> DiveOutcome {
  journal.start_over(night_of(code))
  journal.record_dive(latest_in(journal, code, steps), any_day)
}

// A family of words that are close together, with many repeated letters.
pub fn small_lexicon() -> Lexicon {
  lexicon_of("""
    balls belle bells belly bills billy bulls bully calls cells dells dolls dolly falls fells
    fills filly folly hello hills hilly holly jelly jolly level lolly sells silly sills
    """)
}
