import json
import test_tabs { BoundingBox, BrowserTab, css }
import ./helpers { hide_in, open_saved, overhang, play_on_from, resize, stay_for, tab_to, text_of }
import ./rules/frost_games { eleven_dives, words_of }
import ./rules/lexicon { built_in }

with test_tabs

// FROST has a perfect game and a try under way, and there are 80 old nights after it.
fn open_with_many_nights() -> BrowserTab {
  old_night = json.fill_raw(`{"best": 2}`)
  var nights = Map.of(built_in.words[..80], it => (it.text().lower_ascii(), old_night))
  nights["frost-r"] =
    json.fill_raw(`{"carried": ["FROST"], "first_game": {"carried": ?}}`, words_of(eleven_dives))
  open_saved(json.fill(`{"dived": ["frost-r"], "nights": ?}`, nights))
}

// Nothing of the dialog is cut off, or has to be scrolled to sideways.
fn expect_dialog_fits(tab: BrowserTab, screen: BoundingBox) {
  expect overhang(tab, css("dialog, dialog button"), screen).sideways == 0.0
  expect not tab.overflows_horizontally(css("dialog, .nights, .date"))
}

test "the logbook can be used by keyboard alone, and its keys don't reach the game" {
  set_time_limit(2m)
  tab = open_with_many_nights()
  tab_to(tab, "Logbook")
  tab.press("enter")
  best = "Best game of FROST, R glimpsed: 11 dives"
  tab_to(tab, best)
  tab.press("enter")
  expect tab.is_focused(css("h2", text: "You lasted 11 dives"))
  tab.press("x")
  tab.press("escape")
  expect tab.is_focused(best) and tab.count(css(".review")) == 0
  tab.press("shift+tab")
  tab.press("shift+tab")
  tab.press("enter")
  stay_for(tab, 1)
  expect text_of(tab, "#dives") == "2" and tab.is_enabled("Stay in FROST")

  tab_to(tab, "Logbook")
  tab.press("enter")
  tab_to(tab, "Nights")
  tab.press("right")
  oldest = ".dates li:first-child"
  start = text_of(tab, "{oldest} strong")
  tab_to(tab, css("{oldest} button"))
  tab.press("enter")
  expect tab.is_enabled("Stay in {start}")
}

test "a stored game can be played on by keyboard alone, and a word typed straight away" {
  set_time_limit(2m)
  tab = open_with_many_nights()
  tab_to(tab, "Logbook")
  tab.press("enter")
  tab_to(tab, "Best game of FROST, R glimpsed: 11 dives")
  tab.press("enter")
  tab_to(tab, css(".dives [aria-selected=true]"))
  tab.press("left")
  tab_to(tab, "Play on from here")
  tab.press("enter")
  hide_in(tab, "drill")
  expect text_of(tab, "#dives") == "10" and tab.is_enabled("Stay in DRILL")

  // That try is now under way, so the next one asks, and a second Enter keeps it.
  screen = resize(tab, 320, 640)
  tab.click("Logbook")
  tab.click("Best game of FROST, R glimpsed: 11 dives")
  play_on_from(tab, 2, within: "dialog")
  expect tab.is_focused("Keep it")
  expect_dialog_fits(tab, screen)
  tab.press("enter")
  expect tab.is_focused("Play on from here") and text_of(tab, "#dives") == "10"
  tab.press("enter")
  tab_to(tab, "Give it up")
  tab.press("enter")
  hide_in(tab, "front")
  expect text_of(tab, "#dives") == "2" and tab.is_enabled("Stay in FRONT")
}

test "the header and each part of the logbook fit a narrow phone" {
  set_time_limit(2m)
  (width, height) = each((320, 640), (610, 340), (660, 640))
  tab = open_with_many_nights()
  screen = resize(tab, width, height)
  expect not tab.overflows_horizontally(css(".scene > header"))
  tab.click("Logbook")
  expect_dialog_fits(tab, screen)
  tab.click("Best game of FROST, R glimpsed: 11 dives")
  expect_dialog_fits(tab, screen)
  tab.click("Back to the logbook")
  for _ in 0..4 { tab.click("Next page") }
  expect_dialog_fits(tab, screen)
  tab.click("Daily puzzles")
  expect_dialog_fits(tab, screen)
}
