import ./lexicon { Lexicon }
import ./word { Word }

pub fn spelled(text: Str) -> Word { Word.read(text) else panic("{text} isn't five letters") }

pub fn lexicon_of(text: Str) -> Lexicon { Lexicon.read(text) else panic("a bad list of words") }

pub fn spellings(words: [Word]) -> Text { words.map(it => it.text()).join(" ") }
