// What the owl knows. The hidden word is never passed to this module, so she can't peek at it.
import ./clue { Clue, fits_all }
import ./lexicon { Lexicon }
import ./strategy { best_letter, best_letter_rules_out, divides_best }
import ./word { Letter, Word }

// `target` is the letter that her shadow is over, which she'll test next.
pub type Owl {
  pub readonly lexicon: Frozen<Lexicon>,
  pub readonly clues: List<Clue>,
  pub readonly suspects: List<Word>,
  pub readonly target: Letter,
}
  // She suspects exactly the words that fit every clue, so her count is exact.
  claim @suspects == @lexicon.words.filter(it => fits_all(@clues, it))
  claim divides_best(@suspects, @target)

pub fn Owl.new(take lexicon: Lexicon, take clues: List<Clue>) -> Owl {
  claim result.lexicon.words == lexicon.words and result.clues == clues

  suspects = lexicon.words.filter(it => fits_all(clues, it))
  target = best_letter(suspects)
  Owl { lexicon: Frozen.of(lexicon), clues, suspects, target }
}

pub fn Owl.learn(edit self, answer: Clue) {
  claim @clues == old @clues + [answer] and @lexicon.words == old @lexicon.words
  claim @suspects.size == (old self).count_after(answer)

  @clues.push(answer)
  @suspects = @lexicon.words.filter(it => fits_all(@clues, it))
  @target = best_letter(@suspects)
}

// How many words she would still suspect after this answer.
pub fn Owl.count_after(self, answer: Clue) -> Int {
  claim result == @lexicon.words.count(it => fits_all(@clues, it) and answer.fits(it))

  @suspects.count(it => answer.fits(it))
}

// The words that she suspects now, and wouldn't after this answer.
pub fn Owl.ruled_out_by(self, answer: Clue) -> List<Word> {
  claim every it in result { @suspects.has(it) and not answer.fits(it) }
  claim result.size + @count_after(answer) == @suspects.size

  @suspects.filter(it => not answer.fits(it))
}

pub fn Owl.is_sure(self) -> Bool { @suspects.size == 1 }

// Unless she's sure already, the true answer to her target leaves her fewer suspects.
pub proof fn always_narrows(owl: Owl, hidden: Word) {
  require owl.suspects.has(hidden), not owl.is_sure()
  claim owl.count_after(Clue(hidden, owl.target)) < owl.suspects.size

  // No word is listed twice, so one of her first two suspects isn't the hidden word.
  prove owl.suspects[0] != owl.suspects[1]

  other = if owl.suspects[0] == hidden { owl.suspects[1] } else { owl.suspects[0] }
  best_letter_rules_out(owl.suspects, owl.target, hidden, other)
}

// Two owls that have the same list and the same answers do the same, whatever is hidden from each.
pub proof fn goes_by_evidence_alone(one: Owl, other: Owl) {
  require one.lexicon.words == other.lexicon.words, one.clues == other.clues
  claim one.suspects == other.suspects and one.target == other.target
}

// She never spends a dive on a letter that she has already been told about.
pub proof fn never_asks_twice(owl: Owl, hidden: Word) {
  require owl.suspects.has(hidden), not owl.is_sure()
  claim every given in owl.clues { given.letter != owl.target }

  // Some suspect would answer her target differently, but they all give the same earlier answers.
  prove owl.suspects[0] != owl.suspects[1]

  other = if owl.suspects[0] == hidden { owl.suspects[1] } else { owl.suspects[0] }
  best_letter_rules_out(owl.suspects, owl.target, hidden, other)
  prove every given in owl.clues {
    every it in owl.suspects { it.places_of(given.letter) == given.places }
  }
}
