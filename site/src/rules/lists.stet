// Facts about lists of words that several proofs use.
import ./word { Word }

pub proof fn filter_twice(
  words: [Word],
  first: fn(Word) -> Bool,
  second: fn(Word) -> Bool,
  both: fn(Word) -> Bool,
) {
  require every it in words { both(it) == (first(it) and second(it)) }
  claim words.filter(first).filter(second) == words.filter(both)
}
