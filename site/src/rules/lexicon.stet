// The words that the lemmings may carry.
import ./word { Word }

// No word is listed twice, so counting entries is the same as counting words.
pub type Lexicon { pub readonly words: List<Word> }
  claim every later in 0..@words.size {
    every earlier in 0..later { @words[earlier] != @words[later] }
  }

// Reads words that have spaces or line breaks between them. It's none if one of them isn't five
// letters, or is there twice.
pub fn Lexicon.read(text: Str) -> Lexicon? {
  var words = List<Word>()
  for spelling in text.words() {
    found = try Word.read(spelling)
    if words.has(found) { return none }
    words.push(found)
  }

  Lexicon { words }
}

const built_in_text: Str = embed "words.txt"

pub const built_in = Lexicon.read(built_in_text) else panic("words.txt has a bad or repeated word")
