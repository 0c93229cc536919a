import test_tabs
import ./helpers { hide_in, open_game, spell, text_of }

with test_tabs

test "the figures follow the dives, and not what's being typed" {
  tab = open_game()
  expect text_of(tab, ".tally dd") == "0 | 4,345 | 24 within reach"
  spell(tab, "snore")
  expect text_of(tab, ".tally dd") == "0 | 4,345 | 24 within reach"
  hide_in(tab, "snore")
  expect text_of(tab, ".tally dd") == "1 | 397 | 33 within reach"
  hide_in(tab, "snore")
  expect text_of(tab, ".tally dd") == "2 | 226 | 24 within reach"
}
