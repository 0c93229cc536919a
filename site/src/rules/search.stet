// How long a game can be made to last. The owl is predictable, so that can be worked out exactly.
import ./clue { Clue }
import ./game { are_near }
import ./lasting { after_one_dive, her_choice, is_most_near, left_after, most_dives }
import ./strategy { best_letter }
import ./word { Word }

// For each of `carried`, the most dives that it can lead to. Words that give the same answer face
// the same future, so each group is searched only once.
pub fn dives_remaining(suspects: [Word], carried: [Word]) -> Map<Word, Int> {
  proved require suspects.all_distinct(it => it)
  proved require every it in carried { suspects.has(it) }
  claim every it in carried { result.has(it) }
  claim are_exact(result, suspects)
  decreases suspects.size

  letter = best_letter(suspects)
  prove letter == her_choice(suspects)
  var remaining = Map<Word, Int>()
  groups = carried.group_by(it => Clue(it, letter))
  for answer, group in groups {
    // Every length so far is exact, and every word of a finished group has one.
    invariant are_exact(remaining, suspects)
    invariant every it in carried { _rest.has(Clue(it, letter)) or remaining.has(it) }

    left = suspects.filter(it => answer.fits(it))

    // Each word of the group leaves her the same suspects.
    prove group == carried.filter(it => Clue(it, letter) == answer)
    prove every it in group {
      suspects.has(it) and answer.letter == letter and answer.fits(it)
    }

    prove every it in group { left_after(suspects, it) == left } by {
      filter_same(
        suspects,
        other => answer.fits(other),
        other => other.places_of(letter) == it.places_of(letter),
      )
    }

    prove left.all_distinct(it => it)
    proof after_one_dive(suspects, group[0])
    later = if left.size == 1 {
      Map<Word, Int>()
    } else {
      dives_remaining(left, left.filter(it => group.any(from => are_near(from, it))))
    }

    spec before = remaining
    for at, from in group {
      invariant are_exact(remaining, suspects)
      invariant every it, _ in before { remaining.has(it) }
      invariant every it in group[..at] { remaining.has(it) }

      proof after_one_dive(suspects, from)
      prove left_after(suspects, from) == left
      prove if left.size != 1 {
        every it in left { from.distance_to(it) > 2 or later.has(it) }
      }

      longest = longest_near(later, from)

      // `later` has every move from here, so its longest is the best one. It's empty if she's sure.
      prove if left.size != 1 { is_most_near(left, from, most_dives(suspects, from) - 1) }
      prove longest <= most_dives(suspects, from) - 1
      prove longest >= most_dives(suspects, from) - 1
      remaining[from] = 1 + longest
    }
  }

  remaining
}

pub spec fn are_exact(remaining: Map<Word, Int>, suspects: [Word]) -> Bool {
  every it, dives in remaining { suspects.has(it) and dives == most_dives(suspects, it) }
}

// This is 0 if none of the words is near.
fn longest_near(remaining: Map<Word, Int>, from: Word) -> Int {
  claim result >= 0
  claim every to, dives in remaining { from.distance_to(to) > 2 or dives <= result }
  claim result == 0 or any to, dives in remaining { from.distance_to(to) <= 2 and dives == result }

  var longest = 0
  for to, dives in remaining {
    if dives > longest and are_near(from, to) { longest = dives }
  }

  longest
}
