import json
import test_tabs { BrowserTab }
import ./helpers {
  caught_in_frost, copied_result, hide_in, hide_own_word, nights_in, open_game, open_saved, pick,
  play_on_from, reload_from, standing, stay_for, text_of, wait_for_dive,
}
import ./rules/frost_games { four_dives, frost_result, words_of }

with test_tabs

test "a reload keeps the game and its sniffs" {
  tab = open_game()
  hide_in(tab, "snore")
  tab.click("Sniff (3)")
  scents = text_of(tab, ".scent")
  tab.reload()
  expect text_of(tab, ".verdict") == "In SNORE, she misses with A and has 226 words left."
  expect text_of(tab, ".scent") == scents and tab.is_disabled("Sniff (2)")
}

test "a reload while she's falling goes back to before that dive" {
  tab = open_game()
  helpers.spell(tab, "snore")
  tab.press("enter")
  tab.reload()
  wait_for_dive()
  expect tab.is_enabled("Stay in SNOWY") and text_of(tab, "#dives") == "0"
}

test "a night that has been begun again stays that way after a reload" {
  tab = open_game()
  hide_in(tab, "snore")
  pick(tab, "This night again")
  tab.reload()
  expect tab.is_visible("Stay in SNOWY") and text_of(tab, "#dives") == "0"
}

test "two tabs can play two nights, and tonight's puzzle is picked up where it was left" {
  set_time_limit(2m)
  (one, other) = (open_game(), open_game())
  pick(one, "Tonight's puzzle")
  stay_for(one, 1)
  verdict = text_of(one, ".verdict")
  hide_in(other, "snore snore")
  expect text_of(one, ".verdict") == verdict
  pick(other, "Tonight's puzzle")
  expect text_of(other, ".verdict") == verdict and text_of(other, "#dives") == "1"
}

test "a move in a tab that was left open doesn't undo the dives that another tab has made" {
  set_time_limit(2m)
  (left_open, played) = (open_game(), open_game())
  hide_in(played, "snowy knows")
  left_open.click("Sniff (3)")
  played.reload()
  expect text_of(played, "#dives") == "2" and played.is_visible("Stay in KNOWS")
  expect text_of(left_open, "#dives") == "2" and left_open.is_visible("Stay in KNOWS")
}

test "hiding a word again picks up its unfinished game" {
  set_time_limit(2m)
  tab = open_game()
  hide_in(tab, "snowy knows")
  pick(tab, "Tonight's puzzle")
  hide_own_word(tab, "snowy")
  expect text_of(tab, "#dives") == "2" and tab.is_visible("Stay in KNOWS")
}

test "hiding a word again begins afresh if its game was finished" {
  set_time_limit(2m)
  tab = open_game("/?night=expel")
  stay_for(tab, 6)
  expect tab.is_visible("You lasted 6 dives")
  hide_own_word(tab, "expel")
  tab.reload()
  expect text_of(tab, "#dives") == "0" and tab.is_enabled("Stay in EXPEL")
}

test "if two tabs dive at once, both go on with the word that was struck first" {
  set_time_limit(2m)
  (one, other) = (open_game(), open_game())
  helpers.spell(one, "snore")
  helpers.spell(other, "showy")
  one.press("enter")
  test_tabs.wait(300ms)
  other.press("enter")
  wait_for_dive()
  expect text_of(one, "#dives") == "1" and one.is_enabled("Stay in SNORE")
  expect text_of(other, "#dives") == "1" and other.is_enabled("Stay in SNORE")
}

test "a review stays open while another tab tries again, and its Try again joins that try" {
  set_time_limit(2m)
  reviewing = caught_in_frost()
  trying = open_game()
  trying.click("Try again")
  hide_in(trying, "front")
  expect reviewing.is_visible("You lasted 4 dives") and trying.is_enabled("Stay in FRONT")
  trying.close()
  reviewing.click("Try again")
  expect text_of(reviewing, "#dives") == "1" and reviewing.is_enabled("Stay in FRONT")
}

test "if the latest night is unknown, the first night is picked up where it was left" {
  tab = open_saved(`{"latest": "qqqqq", "nights": {"snowy": {"carried": ["SNOWY", "KNOWS"]}}}`)
  expect text_of(tab, "#dives") == "2" and tab.is_visible("Stay in KNOWS")
}

test "a saved game that can't be read, or that cheats, gives way to a fresh one" {
  set_time_limit(2m)
  saved = each(
    "not JSON",
    `{"latest": "qqqqq"}`,
    `{"latest": "snowy", "nights": {"snowy": {"carried": ["SNOWY", "SNORE"], "sniffs": [0]}}}`,
  )
  tab = open_saved(saved)
  expect text_of(tab, ".tally dd") == "0 | 4,345 | 24 within reach" and tab.is_enabled("Sniff (3)")
}

test "a saved game with sniffs that couldn't have been made gives way to a fresh one" {
  tab = open_saved(
    `{"latest": "snowy", "nights": {"snowy": {"carried": [], "sniffs": [5,5,5,5,5]}}}`
  )
  expect text_of(tab, ".actions button:first-child") == "Sniff (3)" and tab.is_enabled("Sniff (3)")
}

test "an unreadable night costs only that night, and the old text is set aside" {
  saved =
    `{"latest": "frost-r", "nights": {"snowy": {"carried": 7}, "frost-r": {"carried": ["FRONT"]}}}`
  tab = open_saved(saved)
  hide_in(tab, "front")
  expect text_of(tab, "#dives") == "2" and tab.stored(:local, "journal.unread") == saved
}

test "the old text is set aside even if the page never heard that it was damaged" {
  tab = open_game()
  saved = each("not JSON", `{"nights": {"frost-r": 7}}`)
  tab.store(:local, "journal", saved, is_heard: false)
  hide_in(tab, "snore snore")
  expect tab.stored(:local, "journal.unread") == saved
}

test "the game goes on when nothing can be saved" {
  tab = open_game()
  tab.set_storage_full(true)
  hide_in(tab, "snore snore")
  expect text_of(tab, "#suspects") == "226"
  pick(tab, "Tonight's puzzle")
  hide_own_word(tab, "snowy")
  expect text_of(tab, "#dives") == "2"
}

// Two tabs that both show frost-r, one dive from its end.
fn three_dives_in_two_tabs() -> (BrowserTab, BrowserTab) {
  one = open_game("/?night=frost-r")
  stay_for(one, 3)
  other = open_game("/?night=frost-r")
  expect standing(other) == "Stay in FROST | 3 | 50 | S"
  (one, other)
}

test "a try that's given up in one tab ends in the other, and both go on with the new one" {
  set_time_limit(2m)
  (one, other) = three_dives_in_two_tabs()
  pick(one, "This night again")
  for tab in [one, other] { expect standing(tab) == "Stay in FROST | 0 | 357 | E" }
  stay_for(other, 1)
  for tab in [one, other] { expect standing(tab) == "Stay in FROST | 1 | 222 | A" }
  expect nights_in(one) == ["FROST R unfinished, 1 dive"]
}

test "a dive that she's falling on is taken back when another tab gives the try up" {
  set_time_limit(2m)
  (one, other) = three_dives_in_two_tabs()
  other.press("enter")
  pick(one, "This night again")
  wait_for_dive()
  for tab in [one, other] {
    expect standing(tab) == "Stay in FROST | 0 | 357 | E"
    tab.reload()
    expect standing(tab) == "Stay in FROST | 0 | 357 | E"
  }

  expect nights_in(other) == ["FROST R"]
}

test "a try that's given up by playing on ends in the other tab too" {
  set_time_limit(2m)
  reviewing = caught_in_frost()
  trying = open_game("/?night=frost-r")
  trying.click("Try again")
  hide_in(trying, "frost frost crust")
  expect standing(trying) == "Stay in CRUST | 3 | 72 | S"
    and reviewing.is_visible("You lasted 4 dives")
  play_on_from(reviewing, 2)
  reviewing.click("Give it up")
  for tab in [reviewing, trying] {
    expect standing(tab) == "Stay in FROST | 1 | 222 | A" and tab.is_enabled("Stay in FROST")
  }

  trying.click("Sniff (3)")
  for tab in [reviewing, trying] {
    expect standing(tab) == "Stay in FROST | 1 | 222 | A" and tab.is_visible("Sniff (2)")
  }

  expect nights_in(trying) == ["FROST R unfinished, 1 dive 4 4 11"]
}

test "a tab that never heard that its try was given up can't save it, or finish it" {
  set_time_limit(2m)
  tab = open_game("/?night=frost-r")
  stay_for(tab, 3)
  under_way = tab.stored(:local, "journal")
  pick(tab, "This night again")
  given_up = tab.stored(:local, "journal")
  reload_from(tab, under_way)
  tab.store(:local, "journal", given_up, is_heard: false)
  expect standing(tab) == "Stay in FROST | 3 | 50 | S"

  tab.click(each("Sniff (3)", "Stay in FROST"))
  wait_for_dive()
  expect standing(tab) == "Stay in FROST | 0 | 357 | E" and tab.is_enabled("Sniff (3)")
  expect tab.stored(:local, "journal") == given_up
}

test "a last strike counts and is reviewed, even if this tab never heard of another's dive" {
  set_time_limit(2m)
  tab = open_game("/?night=frost-r")
  stay_for(tab, 3)
  ahead = `{"nights": {"frost-r": {"carried": ["FROST", "FROST", "FROST", "CROSS"]}}}`
  tab.store(:local, "journal", ahead, is_heard: false)
  stay_for(tab, 1)
  expect copied_result(tab) == frost_result(4)
  expect nights_in(tab) == ["FROST R unfinished, 4 dives 4 4 11"]
}

test "a dive that's taken back for another tab's finished replay shows that as a replay" {
  tab = open_game("/?night=frost-r")
  entry = json.fill_raw(`{"carried": ?, "is_replay": true}`, words_of(four_dives))
  tab.store(:local, "journal", json.fill(`{"nights": {"frost-r": ?}}`, entry), is_heard: false)
  stay_for(tab, 1)
  expect copied_result(tab) == "{frost_result(4)} (replay)"
}

test "a try outlasts the loss of the save, and still ends in both tabs when it's given up" {
  set_time_limit(2m)
  (one, other) = (open_game("/?night=frost-r"), open_game("/?night=frost-r"))
  pick(one, "This night again")
  stay_for(one, 1)
  one.store(:local, "journal", none)
  stay_for(one, 1)
  for tab in [one, other] { expect standing(tab) == "Stay in FROST | 2 | 136 | O" }
  one.store(:local, "journal", none)
  pick(one, "This night again")
  for tab in [one, other] { expect standing(tab) == "Stay in FROST | 0 | 357 | E" }
}
