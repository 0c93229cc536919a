// The sentences that explain the game as it goes.
import ./rules/clue { Clue }
import ./rules/game { Game, Refusal }
import ./rules/word { Word, capital, word_size }

pub fn words(count: Int) -> Text {
  "{count.with_commas()} {if count == 1 { "word" } else { "words" }}"
}

pub fn dives(count: Int) -> Text { count.with_noun("dive", "dives") }

// Names the places of a hit, as in "place 2" or "places 2, 3 and 5".
pub fn places(hit: Clue) -> Text {
  var numbers = List<Text>()
  for place in 0..word_size {
    if hit.is_at(place) { numbers.push("{place + 1}") }
  }

  last = numbers.pop() else return "no place"
  if numbers.is_empty() { "place {last}" } else { "places {numbers.join(", ")} and {last}" }
}

// Says what would happen if `next` were carried into the coming dive, or why it can't be.
pub fn verdict(game: Game, next: Word) -> Text {
  if game.refusal(next) is some(reason) { return why_not(game, next, reason) }
  answer = Clue(next, game.owl.target)
  letter = capital(answer.letter)
  outcome = if answer.is_hit() {
    "finds {letter} in {places(answer)}"
  } else {
    "misses with {letter}"
  }

  left = game.owl.count_after(answer)
  if left == 1 {
    "In {next.text()}, she {outcome} and knows your word!"
  } else {
    "In {next.text()}, she {outcome} and has {words(left)} left."
  }
}

fn why_not(game: Game, next: Word, reason: Refusal) -> Text {
  match reason {
    :caught => "She knows that it's {game.hidden.text()}."
    :too_far(changes) => "That's {changes} changes from {game.hidden.text()}. Two is the most."
    :not_a_word => "{next.text()} isn't in the lemmings' list of words."
    :contradicts(given) if given.is_hit() =>
      "She knows that {capital(given.letter)} is in {places(given)}, and nowhere else."
    :contradicts(given) => "She knows that there's no {capital(given.letter)}."
  }
}
