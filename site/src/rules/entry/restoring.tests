import ../frost_games { four_dives, words_of }
import ../helpers { night_of }

test "a saved game that breaks a rule isn't restored" {
  second = each("frost", "shoes", "showz", "show")
  expect Entry { carried: ["showy", second] }.restore(night_of("snowy")) is none
}

test "a saved game isn't restored if its sniffs are too many, repeated, out of order or too early" {
  carried: List<Text> = ["snowy", "snowy", "snowy"]
  expect Entry { carried, sniffs: [0, 2, 3] }.restore(night_of("snowy"))?.sniffs == [0, 2, 3]
  sniffs = each<List<Int>>([0, 1, 2, 3], [5, 5, 5, 5, 5], [1, 1], [2, 1], [4], [-1])
  expect Entry { carried, sniffs }.restore(night_of("snowy")) is none
}

test "a saved game isn't restored if it has a sniff where there was nothing to find" {
  expect Entry { sniffs: [0] }.restore(night_of("affix")) is none
  expect Entry { carried: words_of(four_dives), sniffs: [4] }.restore(night_of("frost-r")) is none
}
