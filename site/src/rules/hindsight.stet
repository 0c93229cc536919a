// What could have been. The owl is predictable, so the longest game from any hiding place can be
// worked out exactly.
import ./clue { Clue }
import ./game { Dive, Game, are_near }
import ./strategy { best_letter }
import ./word { Word }

// `lasts` is the length of the whole game, if the lemmings hide here and then make no mistakes.
pub data HidingPlace { word: Word, lasts: Int }

// One dive, looked back on. `places` were open before it, and the best come first. `out_of_reach`
// are the other words that the owl suspected, which were too many changes away.
pub data Crossroads { dive: Dive, places: List<HidingPlace>, out_of_reach: List<Word> }

// The longest that the game could still have been before this dive.
pub fn Crossroads.best(self) -> Int { @places[0].lasts }

// The longest that it could still have been afterward.
pub fn Crossroads.taken(self) -> Int {
  place = @places.first_where(it => it.word == @dive.carried) else panic("it was a hiding place")
  place.lasts
}

// The places, grouped by how long they last, with the longest first.
pub fn Crossroads.places_by_length(self) -> Map<Int, List<Word>> {
  var groups = Map<Int, List<Word>>()
  for place in @places { groups.get_or_insert(place.lasts, []).push(place.word) }
  groups
}

// Replays `dives`, which have to be those of a game that began as `opening`.
pub fn look_back(opening: Game, dives: [Dive]) -> List<Crossroads> {
  var game = copy opening, review = List<Crossroads>()
  for dive in dives {
    out_of_reach = game.owl.suspects.filter(it => not are_near(game.hidden, it))
    review.push(Crossroads { dive, places: ranked_places(game), out_of_reach })
    game.dive(dive.carried) catch _ { panic("these dives were accepted when they were played") }
  }

  review
}

// The words to carry into each dive of a longest game. It changes word only when it has to.
pub fn best_route(opening: Game) -> List<Word> {
  var game = copy opening, route = List<Word>()
  while not game.is_caught() {
    best = ranked_places(game).min_by(it => (-it.lasts, game.hidden.distance_to(it.word)))
    place = best else panic("staying put is always allowed")
    route.push(place.word)
    game.dive(place.word) catch _ { panic("a hiding place is never refused") }
  }

  route
}

fn ranked_places(game: Game) -> List<HidingPlace> {
  open = game.hiding_places()
  remaining = dives_remaining(game.owl.suspects, open)
  places =
    open.map(it => HidingPlace { word: it, lasts: game.dives.size + dives_for(remaining, it) })
  places.sorted_by(it => -it.lasts)
}

// For each of `carried`, the most dives that it can lead to, counting the one that it's carried
// into. Words that give the same answer face the same future, so each group is searched only once.
fn dives_remaining(suspects: [Word], carried: [Word]) -> Map<Word, Int> {
  letter = best_letter(suspects)
  var groups = Map<Clue, List<Word>>(), remaining = Map<Word, Int>()
  for candidate in carried {
    groups.get_or_insert(Clue(candidate, letter), []).push(candidate)
  }

  for answer, group in groups {
    left = suspects.filter(it => answer.fits(it))
    if left.size == 1 {
      remaining[left[0]] = 1
      continue
    }

    later = dives_remaining(left, left.filter(it => group.any(from => are_near(from, it))))
    for from in group { remaining[from] = 1 + longest_near(later, from) }
  }

  remaining
}

fn longest_near(remaining: Map<Word, Int>, from: Word) -> Int {
  var longest = 0
  for to, dives in remaining {
    if dives > longest and are_near(from, to) { longest = dives }
  }

  longest
}

fn dives_for(remaining: Map<Word, Int>, carried: Word) -> Int {
  remaining.get(carried) else panic("every carried word has an entry")
}
