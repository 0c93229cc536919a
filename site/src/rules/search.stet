// How long a game can be made to last. The owl is predictable, so that can be worked out exactly.
import ./clue { Clue, fits_all }
import ./game { are_near }
import ./lists { filter_twice }
import ./strategy { best_letter, best_letter_rules_out, divides_best, words_left }
import ./word { Letter, Word }

// The most dives that `carried` can lead to, counting the one that it's carried into. This tries
// every move before every dive.
pub spec fn most_dives(suspects: [Word], carried: Word) -> Int {
  opaque

  decreases suspects.size
  claim 1 <= result <= max(1, suspects.size)

  left = left_after(suspects, carried)
  if left.size <= 1 or left.size >= suspects.size { return 1 }
  1 + highest(left.map(next => if carried.distance_to(next) <= 2 {
    most_dives(left, next)
  } else {
    0
  }))
}

spec fn highest(numbers: [Int]) -> Int {
  claim result >= 0 and every number in numbers { number <= result }
  claim result == 0 or numbers.has(result)

  last = numbers.last() else return 0
  max(highest(numbers[..numbers.size - 1]), last)
}

// The words that she still suspects once she has dived on `carried`.
pub spec fn left_after(suspects: [Word], carried: Word) -> [Word] {
  letter = her_choice(suspects)
  suspects.filter(it => it.places_of(letter) == carried.places_of(letter))
}

pub spec fn her_choice(suspects: [Word]) -> Letter {
  opaque

  claim divides_best(suspects, result)

  best_up_to(suspects, 'z')
}

spec fn best_up_to(suspects: [Word], last: Letter) -> Letter {
  decreases last
  claim result <= last
  claim every other: Letter {
    other > last
      or words_left(suspects, result) + Int(other < result) <= words_left(suspects, other)
  }

  if last == 'a' { return 'a' }
  earlier = best_up_to(suspects, last - 1)
  if words_left(suspects, last) < words_left(suspects, earlier) { last } else { earlier }
}

// What `most_dives` comes to, without its recursion: no move beats `dives`, and one matches it.
pub spec fn is_most_near(suspects: [Word], from: Word, dives: Int) -> Bool {
  (every next in suspects {
    from.distance_to(next) > 2 or most_dives(suspects, next) <= dives
  })
    and any next in suspects {
      from.distance_to(next) <= 2 and most_dives(suspects, next) == dives
    }
}

// `left_after` is what a real dive leaves.
pub proof fn answer_leaves(
  words: [Word],
  clues: [Clue],
  later: [Clue],
  carried: Word,
  answer: Clue,
) {
  require later == clues + [answer], answer.fits(carried)
  require divides_best(words.filter(it => fits_all(clues, it)), answer.letter)
  claim left_after(words.filter(it => fits_all(clues, it)), carried)
    == words.filter(it => fits_all(later, it))

  prove her_choice(words.filter(it => fits_all(clues, it))) == answer.letter

  filter_twice(
    words,
    it => fits_all(clues, it),
    it => it.places_of(answer.letter) == carried.places_of(answer.letter),
    it => fits_all(later, it),
  )
}

pub proof fn after_one_dive(suspects: [Word], carried: Word) {
  require suspects.all_distinct(it => it), suspects.has(carried), suspects.size <= Size.max_items()
  claim left_after(suspects, carried).has(carried)
  claim if left_after(suspects, carried).size == 1 {
    most_dives(suspects, carried) == 1
  } else {
    left_after(suspects, carried).size < suspects.size
      and is_most_near(left_after(suspects, carried), carried, most_dives(suspects, carried) - 1)
  }

  left = left_after(suspects, carried)
  prove left.has(carried)
  if left.size > 1 {
    prove suspects[0] != suspects[1]
    other = if suspects[0] == carried { suspects[1] } else { suspects[0] }
    best_letter_rules_out(suspects, her_choice(suspects), carried, other)
    prove left.size < suspects.size
    lengths =
      left.map(next => if carried.distance_to(next) <= 2 { most_dives(left, next) } else { 0 })
    prove most_dives(suspects, carried) == 1 + highest(lengths) by {
      unfold most_dives(suspects, carried) 1
    }

    prove every at, next in left { lengths[at] <= highest(lengths) }
    prove carried.distance_to(carried) == 0
    prove highest(lengths) >= 1
    prove any at in 0..left.size { lengths[at] == highest(lengths) }
  }
}

// For each of `carried`, the most dives that it can lead to. Words that give the same answer face
// the same future, so each group is searched only once.
pub fn dives_remaining(suspects: [Word], carried: [Word]) -> Map<Word, Int> {
  proved require suspects.all_distinct(it => it)
  proved require every it in carried { suspects.has(it) }
  claim every it in carried { result.has(it) }
  claim are_exact(result, suspects)
  decreases suspects.size

  letter = best_letter(suspects)
  prove letter == her_choice(suspects)
  var remaining = Map<Word, Int>()
  groups = carried.group_by(it => Clue(it, letter))
  for answer, group in groups {
    invariant are_exact(remaining, suspects)
    invariant every it in carried { _rest.has(Clue(it, letter)) or remaining.has(it) }

    left = suspects.filter(it => answer.fits(it))
    prove group == carried.filter(it => Clue(it, letter) == answer)
    prove every it in carried { Clue(it, letter) != answer or group.has(it) }
    prove every it in group { carried.has(it) and Clue(it, letter) == answer }
    prove every it in group {
      suspects.has(it) and answer.letter == letter and answer.fits(it)
    }

    prove every it in group { left_after(suspects, it) == left } by {
      filter_same(
        suspects,
        other => answer.fits(other),
        other => other.places_of(letter) == it.places_of(letter),
      )
    }

    prove left.all_distinct(it => it)
    prove group.size > 0
    proof after_one_dive(suspects, group[0])
    prove left.size == 1 or left.size < suspects.size
    later = if left.size == 1 {
      Map<Word, Int>()
    } else {
      dives_remaining(left, left.filter(it => group.any(from => are_near(from, it))))
    }

    spec before = remaining
    for at, from in group {
      invariant are_exact(remaining, suspects)
      invariant every it, _ in before { remaining.has(it) }
      invariant every it in group[..at] { remaining.has(it) }

      proof after_one_dive(suspects, from)
      prove left_after(suspects, from) == left
      prove if left.size != 1 {
        every it in left { from.distance_to(it) > 2 or later.has(it) }
      }

      longest = longest_near(later, from)
      prove if left.size != 1 { is_most_near(left, from, most_dives(suspects, from) - 1) }
      prove longest <= most_dives(suspects, from) - 1
      prove longest >= most_dives(suspects, from) - 1
      dives = 1 + longest
      remaining[from] = dives
    }
  }

  remaining
}

pub spec fn are_exact(remaining: Map<Word, Int>, suspects: [Word]) -> Bool {
  every it, dives in remaining { suspects.has(it) and dives == most_dives(suspects, it) }
}

// This is 0 if none of the words is near.
fn longest_near(remaining: Map<Word, Int>, from: Word) -> Int {
  claim result >= 0
  claim every to, dives in remaining { from.distance_to(to) > 2 or dives <= result }
  claim result == 0 or any to, dives in remaining { from.distance_to(to) <= 2 and dives == result }

  var longest = 0
  for to, dives in remaining {
    if dives > longest and are_near(from, to) { longest = dives }
  }

  longest
}
