// What could have been: the hiding places before each dive, and a longest game.
import ./clue { Clue, fits_all }
import ./game { Dive, Game, are_near, is_fair, is_legal }
import ./lasting { after_one_dive, answer_leaves, is_most_near, most_dives }
import ./lists { filter_twice }
import ./search { dives_remaining }
import ./word { Word }

// `lasts` is the length of the whole game, if the lemmings hide here and then make no mistakes.
pub data HidingPlace { word: Word, lasts: Int }

// One dive, looked back on. `places` were open before it, and the best come first. `out_of_reach`
// are the other words that the owl suspected, which were too many changes away.
pub type Crossroads {
  pub readonly dive: Dive,
  pub readonly places: List<HidingPlace>,
  pub readonly out_of_reach: List<Word>,
}
  claim are_ranked(@places)
  claim @places.all_distinct(it => it.word)
  claim any place in @places { place.word == @dive.carried }

pub spec fn are_ranked(places: [HidingPlace]) -> Bool {
  every later in 0..places.size {
    every earlier in 0..later { places[earlier].lasts >= places[later].lasts }
  }
}

// The longest that the game could still have been before this dive.
pub fn Crossroads.best(self) -> Int {
  claim never panics
  claim every place in @places { place.lasts <= result }
  claim any place in @places { place.lasts == result }

  @places[0].lasts
}

// The longest that it could still have been afterward.
pub fn Crossroads.taken(self) -> Int {
  claim never panics
  claim @places.has(HidingPlace { word: @dive.carried, lasts: result })

  place = @places.first_where(it => it.word == @dive.carried) else panic("it was a hiding place")
  place.lasts
}

// The places, grouped by how long they last, with the longest first.
pub fn Crossroads.places_by_length(self) -> Map<Int, List<Word>> {
  claim every place in @places { result.has(place.lasts) }
  claim every lasts, group in result {
    group == @places.filter(it => it.lasts == lasts).map(it => it.word) and not group.is_empty()
  }

  claim every at in 1..result.size { result.keys()[at - 1] > result.keys()[at] }

  var groups = Map<Int, List<Word>>()
  for place in @places { groups.get_or_insert(place.lasts, []).push(place.word) }
  groups
}

// One Crossroads for each dive that has been made. The two panics that are allowed would take a
// game of far more dives than there are letters, or billions of words.
pub fn look_back(game: Game) -> List<Crossroads> {
  claim terminates
  claim never panics except ["deep recursion", prelude.Slice.sum]
  claim result.size == game.dives.size
  claim every number, crossroads in result { crossroads.is_true_of(game, number) }

  var review = List<Crossroads>()
  for number in 0..game.dives.size { review.push(crossroads_at(game, number)) }
  review
}

// It has that dive, and each word that was legal before it, once. The rest of her suspects are out
// of reach.
pub spec fn Crossroads.is_true_of(self, game: Game, number: Int) -> Bool {
  require 0 <= number < game.dives.size

  (words, from, clues) =
    (game.owl.lexicon.words, game.word_before(number), game.clues_before(number))
  @dive == game.dives[number]
    and is_permutation(
      @places.map(it => it.word),
      words.filter(it => is_legal(it, from, words, clues)),
    )
    and (every place in @places {
      place.lasts == number + most_dives(words.filter(it => fits_all(clues, it)), place.word)
    })
    and @out_of_reach == words.filter(it => fits_all(clues, it) and from.distance_to(it) > 2)
}

fn crossroads_at(game: Game, number: Int) -> Crossroads {
  require 0 <= number < game.dives.size
  claim result.is_true_of(game, number)

  (words, from, clues) =
    (game.owl.lexicon.words, game.word_before(number), game.clues_before(number))
  suspects = words.filter(it => fits_all(clues, it))
  proof filter_twice(
    words,
    it => fits_all(clues, it),
    it => are_near(from, it),
    it => is_legal(it, from, words, clues),
  )
  proof filter_twice(
    words,
    it => fits_all(clues, it),
    it => not are_near(from, it),
    it => fits_all(clues, it) and from.distance_to(it) > 2,
  )
  prove suspects.all_distinct(it => it)
  prove is_fair(game.dives[number], from, words, clues)
  prove is_legal(game.dives[number].carried, from, words, clues)
  prove suspects.has(game.dives[number].carried) and are_near(from, game.dives[number].carried)
  Crossroads {
    dive: game.dives[number],
    places: ranked_places(suspects, from, number),
    out_of_reach: suspects.filter(it => not are_near(from, it)),
  }
}

// The most dives that can still be made from `opening`.
pub fn longest_possible(opening: Game) -> Int {
  claim is_most_near(opening.owl.suspects, opening.hidden, result)

  best_place(opening).lasts - opening.dives.size
}

// The words to carry into each dive of a longest game. It changes word only when it has to.
pub fn best_route(opening: Game) -> List<Word> {
  longest_escape(opening).dives[opening.dives.size..].map(it => it.carried)
}

// Plays out `opening` without a mistake. The result is a Game, so every move in it is legal.
pub fn longest_escape(opening: Game) -> Game {
  claim terminates
  claim never panics except ["deep recursion", prelude.Slice.sum]
  claim result.is_caught() and result.follows(opening)
  claim opening.is_caught()
    or is_most_near(opening.owl.suspects, opening.hidden, result.dives.size - opening.dives.size)

  var game = copy opening

  // Every choice aims at the same length, which the first one sets.
  spec var goal = 0
  while not game.is_caught() {
    decreases game.owl.suspects.size
    invariant if game.dives.size == opening.dives.size {
      game.hidden == opening.hidden and game.owl.suspects == opening.owl.suspects
    } else {
      is_most_near(opening.owl.suspects, opening.hidden, goal - opening.dives.size)
        and if game.is_caught() {
          goal == game.dives.size
        } else {
          is_most_near(game.owl.suspects, game.hidden, goal - game.dives.size)
        }
    }

    place = best_place(game)
    spec goal = place.lasts
    make_dive(edit game, place.word)
  }

  game
}

// A dive, and what it does to the longest that the game can still last.
fn make_dive(edit game: Game, next: Word) {
  proved require game.allows(next) and not game.is_caught()
  claim game.owl.suspects.size < old game.owl.suspects.size
  claim game.follows(old game) and game.dives.size == old game.dives.size + 1
  claim if game.is_caught() {
    most_dives(old game.owl.suspects, next) == 1
  } else {
    is_most_near(game.owl.suspects, game.hidden, most_dives(old game.owl.suspects, next) - 1)
  }

  spec before = game.owl
  proof after_one_dive(before.suspects, next)
  game.dive(next) catch _ { panic("a hiding place is never refused") }
  proof answer_leaves(
    before.lexicon.words,
    before.clues,
    game.owl.clues,
    next,
    Clue(next, before.target),
  )
}

fn best_place(game: Game) -> HidingPlace {
  claim game.allows(result.word) and game.owl.suspects.has(result.word)
  claim result.lasts == game.dives.size + most_dives(game.owl.suspects, result.word)
  claim is_most_near(game.owl.suspects, game.hidden, result.lasts - game.dives.size)

  places = ranked_places(game.owl.suspects, game.hidden, game.dives.size)
  best = places.min_by(it => (-it.lasts, game.hidden.distance_to(it.word)))
  best else panic("staying put is always allowed")
}

// The suspects that are within reach of `from`, when `made` dives have been made.
fn ranked_places(suspects: [Word], from: Word, made: Size) -> List<HidingPlace> {
  proved require suspects.all_distinct(it => it)
  claim every place in result { place.lasts == made + most_dives(suspects, place.word) }
  claim is_permutation(result.map(it => it.word), suspects.filter(it => are_near(from, it)))
  claim are_ranked(result) and every place in result { place.lasts >= 1 }
  claim every it in suspects {
    not are_near(from, it) or any place in result { place.word == it }
  }

  claim result.all_distinct(it => it.word)

  open = suspects.filter(it => are_near(from, it))
  remaining = dives_remaining(suspects, open)
  places = open.map(it => HidingPlace { word: it, lasts: made + dives_for(remaining, it) })
  places.sorted_by(it => -it.lasts)
}

fn dives_for(remaining: Map<Word, Int>, carried: Word) -> Int {
  remaining.get(carried) else panic("every carried word has an entry")
}
