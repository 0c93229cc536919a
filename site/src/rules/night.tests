import ./helpers { date_of, night_of }
import ./hindsight { best_route }
import ./word { Place }

// These figures come from a separate model of the game, which was written in Python.
test "a glimpse tells the owl where one letter is, and isn't a dive" {
  opening = night_of("frost-r").opening
  expect opening.owl.suspects.size == 357 and opening.owl.target == 'e' and opening.dives == []
  expect night_of("frost").opening.owl.suspects.size == 4345
}

test "a glimpse shows every place of a repeated letter" {
  expect night_of("sleet-e").opening.owl.clues == [Clue { letter: 'e', places: 0b01100 }]
}

test "a code is read in either case, and names its night" {
  expect night_of("Frost-R").code() == "frost-r" and night_of("SNOWY").code() == "snowy"
}

test "any night's code leads back to it" (number: u16, place: Place?) {
  start = built_in.words[Int(number) % built_in.words.size]
  night = Night.of(start, place.map(it => start.letters[it])) else return
  again = night_of(night.code())
  expect again.opening.hidden == start and again.glimpsed == night.glimpsed
}

test "a code is refused if it's misspelled, untrue, or gives the word away" {
  expect Night.read(each("", "snow", "snowz", "snowy-", "snowy-e", "snowy-no", "snowy-o-w")) is none
  expect Night.read("sassy-s") is none
}

test "a drawn night is of the kind that was asked for, and has room to move in" {
  (seed, is_moonlit) = (each(0..10), each(false, true))
  night = Night.drawn(seed, is_moonlit)
  expect (night.glimpsed is not none) == is_moonlit
  expect night.opening.hiding_places().size > 12 and best_route(night.opening).size >= 5
}

test "each date to the end of 2036 has its own moonlit night, with room to move in" {
  set_time_limit(2m)
  var codes = Set<Text>()
  for date in date_of(2026, 12, 13).through(date_of(2036, 12, 31)) {
    night = Night.on(date)
    expect night.glimpsed is not none and not night.opening.hidden.text().ends_with("S")
    expect night.opening.owl.suspects.size >= 60 and night.opening.ways_out() >= 12
    expect not codes.has(night.code())
    codes.add(night.code())
  }
}

test "dates up to 4 June 2027, and after 2036, have the night that's drawn for them" {
  (first, last) =
    each((date_of(2026, 12, 1), date_of(2027, 6, 4)), (date_of(2037, 1, 1), date_of(2037, 1, 31)))
  for date in first.through(last) {
    expect Night.on(date).code() == Night.drawn(date.day_number(), is_moonlit: true).code()
  }
}

test "any date has a moonlit night" (date: Date) { expect Night.on(date).glimpsed is not none }

// Players who have different builds of the page should still share a puzzle.
test "a date's night doesn't change by accident" {
  (date, code) = each(
    (date_of(2027, 1, 1), "gravy-g"),
    (date_of(2027, 1, 9), "risky-y"),
    (date_of(2027, 6, 3), "clout-c"),
    (date_of(2027, 6, 4), "hosed-h"),
    (date_of(2036, 12, 31), "blend-n"),
  )
  expect Night.on(date).code() == code
}
