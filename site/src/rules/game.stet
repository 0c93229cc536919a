// One game: the hidden word, the owl, and the dives so far. A dive is the only way to change it.
import ./clue { Clue, fits_all }
import ./lexicon { Lexicon }
import ./lists { filter_twice }
import ./owl { Owl, always_narrows }
import ./strategy { divides_best }
import ./word { Word, word_size }

pub const max_changes = 2

// Why the lemmings can't carry a word into the next dive.
pub type Refusal = caught | too_far(changes: Int) | not_a_word | contradicts(Clue)

// `carried` is the word that was under the snow, and `suspects` is the owl's count afterward.
pub data Dive { carried: Word, answer: Clue, suspects: Int }

// `start` is the word that the lemmings set out with.
pub type Game {
  pub readonly start: Word,
  pub readonly hidden: Word,
  pub readonly owl: Owl,
  pub readonly dives: List<Dive>,
}
  claim @owl.lexicon.words.has(@hidden)
  // The hidden word has each tested letter in just the places that the owl was told.
  claim every given in @owl.clues {
    every place in 0..word_size {
      (@hidden.letters[place] == given.letter) == given.is_at(place)
    }
  }
  // She never crosses off the real word.
  claim @owl.suspects.has(@hidden)
  // No answer is ever forgotten or reworded.
  claim every dive in @dives { @owl.clues.has(dive.answer) }
  // The dives are a true record of how the word and her clues came to be what they are.
  claim @dives.size <= @owl.clues.size
  claim @hidden == carried_before(@start, @dives, @dives.size)
  claim every number, dive in @dives {
    is_fair(
      dive,
      carried_before(@start, @dives, number),
      @owl.lexicon.words,
      @owl.clues[..@owl.clues.size - @dives.size + number],
    ) and dive.answer == @owl.clues[@owl.clues.size - @dives.size + number]
  }

// The word that the lemmings had before dive `number`, counting from 0.
fn carried_before(start: Word, dives: [Dive], number: Int) -> Word {
  require 0 <= number <= dives.size

  if number == 0 { start } else { dives[number - 1].carried }
}

// Whether lemmings that have `from` may carry `next`, when the owl has been given `clues`.
pub spec fn is_legal(next: Word, from: Word, words: [Word], clues: [Clue]) -> Bool {
  from.distance_to(next) <= 2 and words.has(next) and every given in clues { given.fits(next) }
}

// The move was legal, she tested her best letter, and the answer and her count are true.
pub spec fn is_fair(dive: Dive, from: Word, words: [Word], clues: [Clue]) -> Bool {
  opaque
  suspects = words.filter(it => fits_all(clues, it))
  is_legal(dive.carried, from, words, clues)
    and divides_best(suspects, dive.answer.letter)
    and dive.answer.fits(dive.carried)
    and dive.suspects == words.count(it => fits_all(clues, it) and dive.answer.fits(it))
    and dive.suspects < suspects.size
}

// `known` is what the owl knows before her first dive. The result is none unless `start` is in the
// lexicon and fits all of that.
pub fn Game.begin(take words: Lexicon, start: Word, take known: List<Clue> = []) -> Game? {
  claim (result is not none) == (words.words.has(start) and fits_all(known, start))
  claim if result is some(game) {
    game.hidden == start and game.owl.clues == known and game.owl.lexicon.words == words.words
  }

  claim if result is some(game) { game.start == start and game.dives == [] }

  if not words.words.has(start) or not fits_all(known, start) { return none }
  Game { start, hidden: start, owl: Owl(words, known), dives: [] }
}

// The word that the lemmings had, and the answers that she had, before dive `number`.
pub fn Game.word_before(self, number: Int) -> Word {
  require 0 <= number <= @dives.size
  claim result == ([@start] + @dives.map(it => it.carried))[number]

  carried_before(@start, @dives, number)
}

pub fn Game.clues_before(self, number: Int) -> [Clue] {
  require 0 <= number <= @dives.size
  claim result + @dives[number..].map(it => it.answer) == @owl.clues

  @owl.clues[..@owl.clues.size - @dives.size + number]
}

// The word that was carried into each dive, which is all that a save needs of a game.
pub fn Game.carried_words(self) -> List<Text> {
  claim spells(result, self)

  @dives.map(it => it.carried.text())
}

pub spec fn spells(carried: [Text], game: Game) -> Bool {
  carried.size == game.dives.size
    and every number, dive in game.dives { Word.read(carried[number]) == dive.carried }
}

// Whether this game is `earlier`, with perhaps some more dives.
pub spec fn Game.follows(self, earlier: Game) -> Bool {
  @start == earlier.start
    and @owl.lexicon.words == earlier.owl.lexicon.words
    and @dives.size >= earlier.dives.size
    and @dives[..earlier.dives.size] == earlier.dives
    and @owl.clues == earlier.owl.clues + @dives[earlier.dives.size..].map(it => it.answer)
}

// The game is over once the owl has only one word left.
pub fn Game.is_caught(self) -> Bool {
  // She never pounces on the wrong word, and never plays on once she knows the right one.
  claim result == (@owl.suspects == [@hidden])

  @owl.is_sure()
}

pub fn are_near(from: Word, to: Word) -> Bool {
  claim result == (from.distance_to(to) <= 2)

  from.distance_to(to) <= max_changes
}

pub spec fn Game.allows(self, next: Word) -> Bool {
  is_legal(next, @hidden, @owl.lexicon.words, @owl.clues)
}

// Whether `reason` is a true thing to tell a player who tries to carry `next`.
pub spec fn Game.is_true_reason(self, reason: Refusal, next: Word) -> Bool {
  match reason {
    :caught => @owl.suspects == [@hidden]
    :too_far(changes) => changes == @hidden.distance_to(next) and changes > 2
    :not_a_word => not @owl.lexicon.words.has(next)
    :contradicts(given) => @owl.clues.has(given) and not given.fits(next)
  }
}

pub fn Game.refusal(self, next: Word) -> Refusal? {
  claim (result is none) == (not @is_caught() and @allows(next))
  claim if result is some(reason) { @is_true_reason(reason, next) }

  // Once the game is over, nobody is told to try another word.
  claim if @is_caught() { result == :caught }

  if @is_caught() { return :caught }
  if not are_near(@hidden, next) { return :too_far(@hidden.distance_to(next)) }
  if @owl.clues.first_where(given => not given.fits(next)) is some(broken) {
    return :contradicts(broken)
  }

  if @owl.lexicon.words.has(next) { none } else { :not_a_word }
}

// The lemmings switch to `next`, which may be the word that they have, and the owl tests the letter
// that her shadow was over.
pub fn Game.dive(edit self, next: Word) {
  claim succeeds == (not (old self).is_caught() and (old self).allows(next))
  claim if fails { identical(self, old self) }
  claim if fails Refusal(reason) { @is_true_reason(reason, next) }
  claim if succeeds {
    @hidden == next and @owl.clues == old @owl.clues + [Clue(next, old @owl.target)]
  }

  // No dive is wasted, so every game comes to an end.
  claim if succeeds { @owl.suspects.size < old @owl.suspects.size }

  // The earlier dives stay as they were, and her new count is the one that was forecast.
  claim if succeeds {
    @dives
      == old @dives + [
        Dive { carried: next, answer: Clue(next, old @owl.target), suspects: @owl.suspects.size },
      ]
  }

  claim if succeeds {
    @owl.suspects.size == (old @owl).count_after(Clue(next, old @owl.target))
  }

  claim @start == old @start and @owl.lexicon.words == old @owl.lexicon.words

  if @refusal(next) is some(reason) { fail reason }
  proof always_narrows(@owl, next)
  answer = Clue(next, @owl.target)
  @hidden = next
  @owl.learn(answer)
  @dives.push(Dive { carried: next, answer, suspects: @owl.suspects.size })
}

// Every word that the lemmings could carry into the next dive, including the one that they have.
pub fn Game.hiding_places(self) -> List<Word> {
  claim every place in result { @allows(place) }
  claim every candidate in @owl.lexicon.words { not @allows(candidate) or result.has(candidate) }

  // Each is there once, and they're in the lexicon's order.
  claim result == @owl.lexicon.words.filter(it => @allows(it))
  claim result.all_distinct(it => it)

  proof filter_twice(
    @owl.lexicon.words,
    it => fits_all(@owl.clues, it),
    it => are_near(@hidden, it),
    it => @allows(it),
  )
  @owl.suspects.filter(it => are_near(@hidden, it))
}

// How many other words they could move to. The word that they have is always a hiding place.
pub fn Game.ways_out(self) -> Int {
  claim result == @owl.lexicon.words.count(it => @allows(it) and it != @hidden)

  @hiding_places().count(it => it != @hidden)
}
