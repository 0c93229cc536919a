import json
import test_tabs
import ./helpers { copied_result, hide_in, open_game, open_saved, pick, stay_for, text_of }
import ./rules/frost_games { four_dives, frost_result, words_of }

with test_tabs

test "a link opens its night, whose result can be copied without giving the route away" {
  set_time_limit(2m)
  tab = open_game("/?night=frost-r")
  expect text_of(tab, ".tally dd") == "0 | 357 | 26 within reach"
  stay_for(tab, 4)
  tab.click("Copy result")
  lines = (tab.copied() else "").lines()
  expect lines[0] == "Under the Owl: I lasted 4 dives from FROST, of a possible 11."
  expect lines[1] == "⬜⬜🟨🟨🦉" and lines[2].ends_with("/?night=frost-r")
  expect tab.is_visible("Copied, with a link to this night.")
}

test "the same game again is a replay, in each tab and after a reload, and the first isn't" {
  set_time_limit(2m)
  (first, watching) = (open_game("/?night=frost-r"), open_game())
  stay_for(first, 4)
  first.reload()
  expect copied_result(first) == frost_result(4) and copied_result(watching) == frost_result(4)
  watching.click("Try again")
  following = open_game()
  stay_for(watching, 4)
  expect copied_result(watching) == "{frost_result(4)} (replay)"
  expect copied_result(following) == "{frost_result(4)} (replay)"
  expect copied_result(first) == frost_result(4)
  first.reload()
  expect copied_result(first) == "{frost_result(4)} (replay)"
}

test "an old save's finished game is marked as a replay if its best shows that it was one" {
  (best, mark) = each((4, ""), (9, " (replay)"))
  entry = json.fill_raw(`{"carried": ?, "sniffs": [], "best": ?}`, words_of(four_dives), best)
  tab = open_saved(json.fill(`{"latest": "frost-r", "nights": {"frost-r": ?}}`, entry))
  expect copied_result(tab) == frost_result(4) + mark
}

test "a link is followed once, and a reload stays with the night that came after it" {
  tab = open_game("/?night=frost-r")
  pick(tab, "Dark night")
  verdict = text_of(tab, ".verdict")
  tab.reload()
  expect text_of(tab, ".verdict") == verdict and text_of(tab, "#suspects") == "4,345"
}

test "a broken link is explained, and the saved game goes on" {
  tab = open_game()
  hide_in(tab, "snore")
  tab.visit("/?night=frost-z")
  expect tab.is_visible("That link doesn't lead to a night.") and tab.is_visible("Stay in SNORE")
}

test "opening a link again doesn't lose the game that it began" {
  tab = open_game("/?night=frost-r")
  hide_in(tab, "front")
  tab.visit("/?night=frost-r")
  expect tab.is_visible("Stay in FRONT")
}
