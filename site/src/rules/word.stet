// Five-letter words, and the two things that the game asks of one: where a letter is in it, and how
// far it is from another word.

pub const word_size = 5

pub type Letter = u8 where 'a' <= it <= 'z'
pub type Place = Int where 0 <= it < word_size

pub const every_place: [Place; word_size] = [0, 1, 2, 3, 4]

// A set of places in a word, with one bit for each.
pub type Places = Int where 0 <= it < 32

// Any five letters. Whether they spell anything is up to a Lexicon.
pub data Word { letters: [Letter; word_size] }
pub Word is Ordered

// Reads one letter from A to Z, in either case.
pub fn read_letter(text: Str) -> Letter? {
  if text.size != 1 { return none }
  Letter.of(text.lower_ascii()[0])
}

// Reads five letters from A to Z, in either case.
pub fn Word.read(text: Str) -> Word? {
  claim (result is not none)
    == (text.size == 5 and every byte in text.bytes { byte is 'a'..='z' | 'A'..='Z' })
  claim if result is some(found) {
    every place in 0..word_size {
      found.letters[place] == text[place] or found.letters[place] == text[place] + 32
    }
  }

  if text.size != word_size { return none }
  lower = text.lower_ascii()
  var letters: [Letter; word_size] = ['a'; word_size]
  for place in 0..word_size { letters[place] = try Letter.of(lower[place]) }
  Word { letters }
}

pub fn capital(letter: Letter) -> Text { "{Char(letter)}".upper_ascii() }

// The word in capitals, which is how the page always shows one.
pub fn Word.text(self) -> Text {
  claim Word.read(result) == self

  @letters.map(capital).join("")
}

pub fn includes(places: Places, place: Place) -> Bool { (places >> place) & 1 == 1 }

pub fn Word.places_of(self, letter: Letter) -> Places {
  claim every place in 0..word_size { includes(result, place) == (@letters[place] == letter) }

  bit(@letters[0] == letter, 1)
    + bit(@letters[1] == letter, 2)
    + bit(@letters[2] == letter, 4)
    + bit(@letters[3] == letter, 8)
    + bit(@letters[4] == letter, 16)
}

fn bit(is_set: Bool, value: Int) -> Int {
  if is_set { value } else { 0 }
}

// How many letters have to change to turn this word into the other.
pub fn Word.distance_to(self, other: Word) -> Int {
  claim result == range_list(0, word_size).count(place => @letters[place] != other.letters[place])

  var changes = 0
  for place in 0..word_size {
    if @letters[place] != other.letters[place] { changes += 1 }
  }

  changes
}
