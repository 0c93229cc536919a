// How the owl picks a letter. All that these functions are given is the words that she suspects.
import ./word { Letter, Word, word_size }

// For each suspect, this counts the suspects that would be left if it were the hidden word, and
// adds up those counts. So a lower total means fewer words left on average.
pub spec fn words_left(suspects: [Word], letter: Letter) -> Int {
  suspects.sum(hidden => suspects.count(it => it.places_of(letter) == hidden.places_of(letter)))
}

// No letter divides the suspects better, and none before it in the alphabet does as well.
pub spec fn divides_best(suspects: [Word], letter: Letter) -> Bool {
  every other: Letter {
    if other < letter {
      words_left(suspects, letter) < words_left(suspects, other)
    } else {
      words_left(suspects, letter) <= words_left(suspects, other)
    }
  }
}

pub fn best_letter(suspects: [Word]) -> Letter {
  claim divides_best(suspects, result)

  var best: Letter = 'a', fewest = count_words_left(suspects, 'a')
  for letter in u8('b')..=u8('z') {
    left = count_words_left(suspects, letter)
    if left < fewest { (best, fewest) = (letter, left) }
  }

  best
}

fn count_words_left(suspects: [Word], letter: Letter) -> Int {
  claim result == words_left(suspects, letter)

  var group_sizes = [0; 32]
  for suspect in suspects { group_sizes[suspect.places_of(letter)] += 1 }
  suspects.sum(hidden => group_sizes[hidden.places_of(letter)])
}

// While she has two different suspects, her best letter rules out some word, whichever is hidden.
pub proof fn best_letter_rules_out(suspects: [Word], letter: Letter, hidden: Word, other: Word) {
  require divides_best(suspects, letter), suspects.has(hidden), suspects.has(other), hidden != other
  claim any it in suspects { it.places_of(letter) != hidden.places_of(letter) }

  // A letter where the two words differ tells them apart, and the best letter does no worse.
  prove any place in 0..word_size { hidden.letters[place] != other.letters[place] }
  prove every place in 0..word_size {
    hidden.letters[place] == other.letters[place]
      or words_left(suspects, hidden.letters[place]) < suspects.size * suspects.size
  } by {
    when_undivided(suspects, hidden.letters[place], hidden)
  }

  when_undivided(suspects, letter, hidden)
}

// A letter gets the worst possible total just when every suspect gives the same answer to it.
proof fn when_undivided(suspects: [Word], letter: Letter, hidden: Word) {
  require suspects.has(hidden)
  claim if every it in suspects { it.places_of(letter) == hidden.places_of(letter) } {
    words_left(suspects, letter) == suspects.size * suspects.size
  } else {
    words_left(suspects, letter) < suspects.size * suspects.size
  }
}
