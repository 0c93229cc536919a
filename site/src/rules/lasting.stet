// What it means for a word to last, and how that bears on real games. None of this is built: it's
// the slow, plain definition that search.stet is proved against.
import ./clue { Clue, fits_all }
import ./game { Game, is_fair, is_legal }
import ./lists { filter_twice }
import ./strategy { best_letter_rules_out, divides_best, words_left }
import ./word { Letter, Word }

// The most dives that `carried` can lead to, counting the one that it's carried into. This tries
// every move before every dive.
pub spec fn most_dives(suspects: [Word], carried: Word) -> Int {
  opaque

  decreases suspects.size
  claim 1 <= result <= max(1, suspects.size)

  left = left_after(suspects, carried)
  if left.size <= 1 or left.size >= suspects.size { return 1 }
  1 + highest(left.map(next => if carried.distance_to(next) <= 2 {
    most_dives(left, next)
  } else {
    0
  }))
}

spec fn highest(numbers: [Int]) -> Int {
  claim result >= 0 and every number in numbers { number <= result }
  claim result == 0 or numbers.has(result)

  last = numbers.last() else return 0
  max(highest(numbers[..numbers.size - 1]), last)
}

// The words that she still suspects once she has dived on `carried`.
pub spec fn left_after(suspects: [Word], carried: Word) -> [Word] {
  letter = her_choice(suspects)
  suspects.filter(it => it.places_of(letter) == carried.places_of(letter))
}

pub spec fn her_choice(suspects: [Word]) -> Letter {
  opaque

  claim divides_best(suspects, result)

  best_up_to(suspects, 'z')
}

spec fn best_up_to(suspects: [Word], last: Letter) -> Letter {
  decreases last
  claim result <= last
  claim every other: Letter {
    other > last
      or words_left(suspects, result) + Int(other < result) <= words_left(suspects, other)
  }

  if last == 'a' { return 'a' }
  earlier = best_up_to(suspects, last - 1)
  if words_left(suspects, last) < words_left(suspects, earlier) { last } else { earlier }
}

// What `most_dives` comes to, without its recursion: no move beats `dives`, and one matches it.
pub spec fn is_most_near(suspects: [Word], from: Word, dives: Int) -> Bool {
  (every next in suspects {
    from.distance_to(next) > 2 or most_dives(suspects, next) <= dives
  })
    and any next in suspects {
      from.distance_to(next) <= 2 and most_dives(suspects, next) == dives
    }
}

// Whether some way of going on from `opening` lasts for at least this many more dives.
pub spec fn can_last(opening: Game, dives: Int) -> Bool {
  any next in opening.owl.suspects {
    opening.hidden.distance_to(next) <= 2 and dives <= most_dives(opening.owl.suspects, next)
  }
}

// `left_after` is what a real dive leaves.
pub proof fn answer_leaves(
  words: [Word],
  clues: [Clue],
  later: [Clue],
  carried: Word,
  answer: Clue,
) {
  require later == clues + [answer], answer.fits(carried)
  require divides_best(words.filter(it => fits_all(clues, it)), answer.letter)
  claim left_after(words.filter(it => fits_all(clues, it)), carried)
    == words.filter(it => fits_all(later, it))

  filter_twice(
    words,
    it => fits_all(clues, it),
    it => it.places_of(answer.letter) == carried.places_of(answer.letter),
    it => fits_all(later, it),
  )
}

// A dive either ends the game, or leaves fewer suspects and one dive less to be had from them.
pub proof fn after_one_dive(suspects: [Word], carried: Word) {
  require suspects.all_distinct(it => it), suspects.has(carried), suspects.size <= Size.max_items()
  claim left_after(suspects, carried).has(carried)
  claim if left_after(suspects, carried).size == 1 {
    most_dives(suspects, carried) == 1
  } else {
    left_after(suspects, carried).size < suspects.size
      and is_most_near(left_after(suspects, carried), carried, most_dives(suspects, carried) - 1)
  }

  left = left_after(suspects, carried)
  prove left.has(carried)
  if left.size > 1 {
    // Her letter tells two of her suspects apart, so `most_dives` goes on to its recursion.
    prove suspects[0] != suspects[1]

    other = if suspects[0] == carried { suspects[1] } else { suspects[0] }
    best_letter_rules_out(suspects, her_choice(suspects), carried, other)
    lengths =
      left.map(next => if carried.distance_to(next) <= 2 { most_dives(left, next) } else { 0 })

    // Staying put is always a move, so the highest length belongs to a word that's in reach.
    prove carried.distance_to(carried) == 0
    prove highest(lengths) >= 1
  }
}

// However a game is played, it never lasts longer than the review says that it could have.
pub proof fn none_lasts_longer(game: Game, number: Int) {
  require 0 <= number < game.dives.size
  decreases game.dives.size - number
  claim game.dives.size
    <= number + most_dives(
      game.owl.lexicon.words.filter(it => fits_all(game.clues_before(number), it)),
      game.dives[number].carried,
    )

  if number + 1 < game.dives.size {
    none_lasts_longer(game, number + 1)
    (words, dive, next) = (game.owl.lexicon.words, game.dives[number], game.dives[number + 1])
    (clues, later_clues) = (game.clues_before(number), game.clues_before(number + 1))
    suspects = words.filter(it => fits_all(clues, it))
    left = words.filter(it => fits_all(later_clues, it))
    prove is_fair(dive, game.word_before(number), words, clues)
    prove is_fair(next, dive.carried, words, later_clues)
    prove later_clues == clues + [dive.answer]
    answer_leaves(words, clues, later_clues, dive.carried, dive.answer)
    prove left == left_after(suspects, dive.carried)
    prove is_legal(dive.carried, game.word_before(number), words, clues)
      and is_legal(next.carried, dive.carried, words, later_clues)
    prove fits_all(clues, dive.carried) and fits_all(later_clues, next.carried)
    prove suspects.has(dive.carried) and left.has(next.carried)
    prove next.suspects >= 1
    prove suspects.all_distinct(it => it)  // The search is slow without this.
    after_one_dive(suspects, dive.carried)
  }
}

// So the length of any real game is one that its opening allows.
pub proof fn played_games_can_last(opening: Game, game: Game) {
  require opening.dives == [], game.follows(opening), game.dives.size > 0
  claim can_last(opening, game.dives.size)

  none_lasts_longer(game, 0)
  prove game.clues_before(0) == opening.owl.clues
  prove is_fair(game.dives[0], opening.hidden, opening.owl.lexicon.words, opening.owl.clues)
  prove opening.allows(game.dives[0].carried)
  prove opening.owl.suspects.has(game.dives[0].carried)
  filter_same(
    opening.owl.lexicon.words,
    it => fits_all(game.clues_before(0), it),
    it => fits_all(opening.owl.clues, it),
  )
  prove game.owl.lexicon.words.filter(it => fits_all(game.clues_before(0), it))
    == opening.owl.suspects
  prove game.dives.size <= most_dives(opening.owl.suspects, game.dives[0].carried)
}
