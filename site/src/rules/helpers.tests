import ./game { Game }
import ./lexicon { Lexicon }
import ./night { Night }
import ./word { Word }

pub fn spelled(text: Str) -> Word { Word.read(text) else panic("{text} isn't five letters") }

pub fn lexicon_of(text: Str) -> Lexicon { Lexicon.read(text) else panic("a bad list of words") }

pub fn spellings(words: [Word]) -> Text { words.map(it => it.text()).join(" ") }

pub fn game_of(words: Lexicon, start: Str) -> Game {
  Game.begin(words, spelled(start)) else panic("{start} isn't in the lexicon")
}

pub fn night_of(code: Str) -> Night { Night.read(code) else panic("{code} isn't a night") }

// A family of words that are close together, with many repeated letters.
pub fn small_lexicon() -> Lexicon {
  lexicon_of("""
    balls belle bells belly bills billy bulls bully calls cells dells dolls dolly falls fells
    fills filly folly hello hills hilly holly jelly jolly level lolly sells silly sills
    """)
}
