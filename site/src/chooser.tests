import test_tabs { css, open_blank_tab, role, wait }
import ./helpers { hide_in, open_game, open_in, pass, pick, stay_for, text_of, wait_for_dive }

with test_tabs

test "a word of the player's own is checked, and then begins a dark night" {
  tab = open_game()
  tab.click("New night")
  tab.click("Hide it")
  expect text_of(tab, "form [role=alert]") == "The word needs five letters, from A to Z."
  tab.type("Or hide your own word", "frozt")
  expect text_of(tab, "form [role=alert]") == ""
  tab.press("enter")
  expect text_of(tab, "form [role=alert]") == "FROZT isn't in the lemmings' list of words."
  tab.type("Or hide your own word", " Expel ")
  tab.press("enter")
  expect tab.is_visible("Stay in EXPEL") and text_of(tab, "#suspects") == "4,345"
  stay_for(tab, 1)
  expect text_of(tab, "#suspects") == "26"
}

test "she has found one letter on a moonlit night, and none on a dark one" {
  tab = open_game()
  pick(tab, "Moonlit night")
  expect tab.count(css(".key.found")) == 1 and text_of(tab, "#dives") == "0"
  expect tab.has_text(css(".prompt"), "She has glimpsed {text_of(tab, ".key.found")}.")
  pick(tab, "Dark night")
  expect tab.count(css(".key.found")) == 0 and text_of(tab, "#suspects") == "4,345"
}

test "tonight's puzzle is the same all day, and is another one tomorrow" {
  tab = open_game()
  pick(tab, "Tonight's puzzle")
  tonight = text_of(tab, ".verdict")
  pick(tab, "Dark night")
  pick(tab, "Tonight's puzzle")
  expect text_of(tab, ".verdict") == tonight
  pass(tab, 24h)
  pick(tab, "Tonight's puzzle")
  expect text_of(tab, ".verdict") != tonight
}

test "a night that's begun while she's falling is left untouched by that dive" {
  tab = open_game()
  hide_in(tab, "showy")
  tab.press("enter")
  pick(tab, "This night again")
  expect tab.is_enabled("Stay in SNOWY")
  wait_for_dive()
  expect text_of(tab, ".tally dd") == "0 | 4,345 | 24 within reach"
  hide_in(tab, "snore")
  expect text_of(tab, "#suspects") == "397"
}

test "keys don't reach the game while the dialog is open, and do once it's closed" {
  tab = open_game()
  tab.click("New night")
  tab.press("x")
  tab.press("escape")
  expect not tab.is_visible(role(:dialog)) and tab.is_visible("Stay in SNOWY")
  stay_for(tab, 1)
  expect text_of(tab, "#dives") == "1"
}

// These two zones are 25 hours apart, so they never have the same date.
test "tonight's puzzle follows the player's own calendar" {
  (east, west) = (open_in("Pacific/Kiritimati"), open_in("Pacific/Pago_Pago"))
  for tab in [east, west] { pick(tab, "Tonight's puzzle") }
  expect text_of(east, ".verdict") != text_of(west, ".verdict")
}
