// The sentences that explain the game as it goes.
import ./rules/clue { Clue }
import ./rules/finish { Finish }
import ./rules/game { Game, Refusal }
import ./rules/hindsight { Crossroads }
import ./rules/night { Night }
import ./rules/word { Word, capital, word_size }

pub fn words(count: Int) -> Text {
  "{count.with_commas()} {if count == 1 { "word" } else { "words" }}"
}

pub fn dives(count: Int) -> Text { count.with_noun("dive", "dives") }

// A dash stands for a score that isn't known.
pub fn score(known: Int?) -> Text { known.map(it => "{it}") else "–" }

// Nights that start from the same word differ in their glimpses.
pub fn night_name(night: Night) -> Text {
  start = night.opening.hidden.text()
  if night.glimpsed is some(letter) {
    "{start}, {capital(letter)} glimpsed"
  } else {
    "{start}, dark"
  }
}

// Names the places of a hit, as in "place 2" or "places 2, 3 and 5".
pub fn places(hit: Clue) -> Text {
  var numbers = List<Text>()
  for place in 0..word_size {
    if hit.is_at(place) { numbers.push("{place + 1}") }
  }

  last = numbers.pop() else return "no place"
  if numbers.is_empty() { "place {last}" } else { "places {numbers.join(", ")} and {last}" }
}

pub fn prompt(night: Night, game: Game) -> Text {
  shadow = "Her shadow is over {capital(game.owl.target)}"
  if game.is_caught() { return "There's nowhere left to hide." }
  if game.ways_out() == 0 { return "{shadow}, and no other word is within reach." }
  if not game.dives.is_empty() { return "{shadow}. Change up to two letters, or stay." }
  match night.glimpsed {
    some(letter) => "She has glimpsed {capital(letter)}. Change up to two other letters."
    none => "Keep the owl guessing. Change up to two letters, or stay."
  }
}

// Says what would happen if `next` were carried into the coming dive, or why it can't be.
pub fn verdict(game: Game, next: Word) -> Text {
  if game.refusal(next) is some(reason) { return why_not(game, next, reason) }
  answer = Clue(next, game.owl.target)
  letter = capital(answer.letter)
  outcome = if answer.is_hit() {
    "finds {letter} in {places(answer)}"
  } else {
    "misses with {letter}"
  }

  left = game.owl.count_after(answer)
  if left == 1 {
    "In {next.text()}, she {outcome} and knows your word!"
  } else {
    "In {next.text()}, she {outcome} and has {words(left)} left."
  }
}

fn why_not(game: Game, next: Word, reason: Refusal) -> Text {
  match reason {
    :caught => "She knows that it's {game.hidden.text()}."
    :too_far(changes) => "That's {changes} changes from {game.hidden.text()}. Two is the most."
    :not_a_word => "{next.text()} isn't in the lemmings' list of words."
    :contradicts(given) if given.is_hit() =>
      "She knows that {capital(given.letter)} is in {places(given)}, and nowhere else."
    :contradicts(given) => "She knows that there's no {capital(given.letter)}."
  }
}

pub fn comparison(lasted: Int, longest: Int, own_best: Int?) -> Text {
  if lasted == longest {
    "A perfect night! Nobody could have lasted longer."
  } else if own_best is some(best) and best > lasted {
    "Your best is {best}, and the longest possible was {longest}."
  } else {
    "The longest possible was {longest}."
  }
}

// A finished game for a friend to read, with a square for each miss or hit.
pub fn result(finish: Finish, longest: Int) -> Text {
  lasted = "{dives(finish.score())} from {finish.night.opening.hidden.text()}"
  mark = if finish.is_replay { " (replay)" } else { "" }
  squares = finish.game.dives.map(it => if it.answer.is_hit() { "🟨" } else { "⬜" })
  "Under the Owl: I lasted {lasted}, of a possible {longest}.{mark}\n{squares.join("")}🦉"
}

// Says what happened at one dive, and what that choice of word cost.
pub fn account(crossroads: Crossroads) -> Text {
  dive = crossroads.dive
  letter = capital(dive.answer.letter)
  outcome = if dive.answer.is_hit() { "found {letter}" } else { "missed with {letter}" }
  lost = crossroads.best() - crossroads.taken()
  judgment = if lost == 0 { "No word was better." } else { "That choice cost you {dives(lost)}." }
  "You hid in {dive.carried.text()}. She {outcome}, and had {words(dive.suspects)} left. {judgment}"
}

// Lists the words of a game, with a count for one that's carried for several dives.
pub fn route(carried: [Word]) -> Text {
  var steps = List<Text>(), carried_for = 0
  for at, current in carried {
    carried_for += 1
    if carried.get(at + 1) == current { continue }
    steps.push(if carried_for == 1 { current.text() } else { "{current.text()} ×{carried_for}" })
    carried_for = 0
  }

  steps.join(" → ")
}
