import ./helpers { game_of, lexicon_of, small_lexicon, spelled, spellings }
import ./lexicon { built_in }

test "a word is refused for being too far, unknown or untrue, and the game is left alone" {
  var game = game_of(built_in, "snowy")
  expect game.dive(spelled("frost")) fails Refusal.too_far(4)
  expect game.dive(spelled("snowz")) fails Refusal.not_a_word
  game.dive(spelled("showy"))
  expect game.dive(spelled("shove")) fails Refusal.contradicts(Clue { letter: 'e', places: 0 })
  expect game.hidden == spelled("showy") and game.dives.size == 1
}

test "a word that breaks several rules is refused for its distance first, and its spelling last" {
  var game = game_of(built_in, "snowy")
  game.dive(spelled("snowy"))  // She misses with E.
  expect game.refusal(spelled("eeewy")) == :too_far(3)
  expect game.refusal(spelled("eeowy")) == :contradicts(Clue { letter: 'e', places: 0 })
  expect game.refusal(spelled("zzowy")) == :not_a_word
}

test "after a hit, the letter can't be dropped, moved or added elsewhere" {
  var game = game_of(built_in, "sleet")
  game.dive(spelled("sleet"))
  expect game.refusal(spelled(each("slept", "elect", "eleet"))) is :contradicts(_)
  expect game.refusal(spelled("sweep")) is none
}

test "the game ends when one word is left, and takes no more dives" {
  var game = game_of(lexicon_of("light might night sight snowy"), "light")
  expect spellings(game.hiding_places()) == "LIGHT MIGHT NIGHT SIGHT"
  while not game.is_caught() { game.dive(game.hidden) }
  expect game.dive(game.hidden) fails Refusal.caught
}

test "a game can't begin from a word that's unknown, or that the owl has ruled out" {
  expect Game.begin(small_lexicon(), spelled("snowy")) is none
  expect Game.begin(small_lexicon(), spelled("hello"), known: [Clue { letter: 'e', places: 0 }])
    is none
}

test "the owl's next letter doesn't depend on which word gave her the answer" {
  var one = game_of(built_in, "snowy"), other = game_of(built_in, "chalk")
  one.dive(spelled("showy"))
  other.dive(spelled("chalk"))
  expect one.owl.target == other.owl.target and one.owl.suspects == other.owl.suspects
}

// How a word looks in hangman, such as "BE__E". The model below works on these texts alone.
fn masked(spelling: Str, tested: Str) -> Text {
  spelling.bytes.map(c => if tested.has(c) { "{Char(c)}" } else { "_" }).join("")
}

fn model_choice(suspects: [Text]) -> Text {
  alphabet = "ABCDEFGHIJKLMNOPQRSTUVWXYZ".bytes.map(c => "{Char(c)}")
  choice = alphabet.min_by(letter => {
    masks = suspects.map(it => masked(it, letter))
    masks.sum(mask => masks.count(it => it == mask))
  })

  choice else panic("the alphabet isn't empty")
}

test "any game matches plain hangman" (start: u8, choices: List<u8>) {
  words = small_lexicon().words.map(it => it.text())
  var game = game_of(small_lexicon(), words[Int(start) % words.size])
  var suspects = copy words, hidden = game.hidden.text(), tested = ""
  var record = List<(Text, Int)>()
  for choice in choices {
    next = words[Int(choice) % words.size]
    changes = [0, 1, 2, 3, 4].count(place => next[place] != hidden[place])
    is_legal = suspects.size > 1 and changes <= 2 and masked(next, tested) == masked(hidden, tested)
    expect (game.refusal(spelled(next)) is none) == is_legal
    if not is_legal { continue }

    game.dive(spelled(next))
    tested.add(model_choice(suspects))
    hidden = next
    suspects = words.filter(it => masked(it, tested) == masked(next, tested))
    record.push((next, suspects.size))
    expect spellings(game.owl.suspects) == suspects.join(" ")
    expect game.dives.map(it => (it.carried.text(), it.suspects)) == record
    expect game.dives.map(it => "{Char(it.answer.letter)}").join("").upper_ascii() == tested
  }
}
