// Play on from here, in the latest review and in the logbook's.
import json
import test_tabs { BrowserTab, css, role }
import ./helpers {
  caught_in_frost, copied_result, hide_in, hide_own_word, nights_in, open_game, play_on_from,
  reload_from, standing, stay_for, text_of, wait_for_dive,
}
import ./rules/frost_games {
  eleven_dives, four_dives, from_dive, frost_result, nine_dives, words_of,
}

with test_tabs

const first_of_frost = "First game of FROST, R glimpsed: 4 dives"

fn play_on_in_logbook(tab: BrowserTab, dive: Int) {
  tab.click("Logbook")
  tab.click(first_of_frost)
  play_on_from(tab, dive, within: "dialog")
}

fn expect_frost_before_dive_1(tab: BrowserTab) {
  expect standing(tab) == "Stay in FROST | 0 | 357 | E" and tab.is_enabled("Sniff (3)")
  expect text_of(tab, ".key.found") == "R" and text_of(tab, ".key.missed") == ""
}

fn expect_frost_before_dive_4(tab: BrowserTab) {
  expect standing(tab) == "Stay in FROST | 3 | 50 | S" and tab.is_enabled("Sniff (3)")
  expect text_of(tab, "#reach") == "12 within reach"
  expect text_of(tab, ".key.found") == "R | O" and text_of(tab, ".key.missed") == "E | A"
  expect tab.attribute(css("canvas"), "aria-label")
    == "Five lemmings carry FROST under the snow. The owl's shadow is over S."
}

test "playing on goes back to just before a dive, and the game counts from its first" {
  set_time_limit(4m)
  tab = caught_in_frost()
  play_on_from(tab, 4)
  expect_frost_before_dive_4(tab)
  tab.reload()
  expect_frost_before_dive_4(tab)
  expect nights_in(tab) == ["FROST R unfinished, 3 dives 4 4 11"]

  hide_in(tab, from_dive(4, nine_dives))
  expect tab.count(css(".dives [role=tab]")) == 9
  for dive in 1..=4 {
    tab.click(css(".dives [role=tab]:nth-child({dive})"))
    expect text_of(tab, "li[aria-current=true]") == if dive < 4 { "FROST" } else { "FROWN" }
  }

  expect copied_result(tab) == "{frost_result(9)} (replay)"
  expect (tab.copied() else "").lines()[1] == "⬜⬜🟨⬜🟨⬜⬜⬜⬜🦉"
  expect nights_in(tab) == ["FROST R 4 9 11"]

  play_on_from(tab, 5)
  expect standing(tab) == "Stay in FROWN | 4 | 33 | N"
  hide_in(tab, "growl")
  stay_for(tab, 5)
  expect tab.is_visible("You lasted 10 dives") and nights_in(tab) == ["FROST R 4 10 11"]
  play_on_from(tab, 4)
  expect_frost_before_dive_4(tab)
}

test "playing on from dive 1 begins the night again" {
  set_time_limit(2m)
  tab = caught_in_frost()
  play_on_from(tab, 1)
  expect standing(tab) == "Stay in FROST | 0 | 357 | E" and text_of(tab, ".key.found") == "R"
  expect nights_in(tab) == ["FROST R 4 4 11"]
}

test "playing on from dive 1 asks about an unfinished try, and then goes to dive 1" {
  set_time_limit(2m)
  tab = caught_in_frost()
  play_on_from(tab, 4)
  play_on_in_logbook(tab, 1)
  expect tab.is_visible("Give up your unfinished try?")
  tab.click("Keep it")
  expect_frost_before_dive_4(tab)
  play_on_from(tab, 1, within: "dialog")
  tab.click("Give it up")
  expect_frost_before_dive_1(tab)
  tab.reload()
  expect_frost_before_dive_1(tab)
  expect nights_in(tab) == ["FROST R 4 4 11"]
}

test "playing on from dive 1 asks about a sniff, and gives it back" {
  set_time_limit(2m)
  tab = caught_in_frost()
  play_on_from(tab, 1)
  expect not tab.is_visible("Give up your unfinished try?")
  tab.click("Sniff (3)")
  play_on_in_logbook(tab, 1)
  expect tab.is_visible("Give up your unfinished try?")
  tab.click("Give it up")
  expect_frost_before_dive_1(tab)
}

// Each try has the earliest dive from which playing on would cost it nothing, or 5 if there's none.
test "from any dive and over any try, playing on asks just if it must, and goes to that dive" {
  set_time_limit(4m)
  (carried, sniffs, free_from) = each<(Str, List<Int>, Int)>(
    (four_dives, [], 1),
    ("FROST FROST", [], 3),
    ("FRONT", [], 5),
    ("", [0], 5),
  )
  saved = json.fill(
    `{"nights": {"frost-r": {"carried": ?, "sniffs": ?, "first_game": {"carried": ?}}}}`,
    words_of(carried),
    sniffs,
    words_of(four_dives),
  )
  tab = open_game()
  for made, known in ["357 | E", "222 | A", "136 | O", "50 | S"] {
    reload_from(tab, saved)
    play_on_in_logbook(tab, made + 1)
    expect tab.is_visible("Give up your unfinished try?") == (made + 1 < free_from)
    if made + 1 < free_from { tab.click("Give it up") }
    expect standing(tab) == "Stay in FROST | {made} | {known}" and tab.is_enabled("Sniff (3)")
    expect tab.count(css(".key.found, .key.missed")) == made + 1
  }
}

test "playing on gives three sniffs, and is a replay even if it ends just as the first game did" {
  set_time_limit(2m)
  tab = open_game("/?night=frost-r")
  for left in reverse 1..=3 {
    tab.click("Sniff ({left})")
    stay_for(tab, 1)
  }

  stay_for(tab, 1)
  play_on_from(tab, 4)
  expect tab.is_enabled("Sniff (3)")
  stay_for(tab, 1)
  expect copied_result(tab) == "{frost_result(4)} (replay)"
  tab.click("Logbook")
  tab.click(first_of_frost)
  expect copied_result(tab, within: "dialog") == frost_result(4)
}

test "playing on from a stored game closes the logbook, and moves no night" {
  set_time_limit(4m)
  tab = caught_in_frost()
  play_on_from(tab, 4)
  hide_in(tab, from_dive(4, nine_dives))
  hide_own_word(tab, "snowy")
  stay_for(tab, 1)
  play_on_in_logbook(tab, 3)
  expect tab.count(css("dialog")) == 0 and standing(tab) == "Stay in FROST | 2 | 136 | O"
  expect nights_in(tab) == ["SNOWY dark unfinished, 1 dive", "FROST R unfinished, 2 dives 4 9 11"]
  hide_in(tab, from_dive(3, eleven_dives))
  expect nights_in(tab) == ["FROST R 4 11 perfect 11", "SNOWY dark unfinished, 1 dive"]
}

test "playing on from another night asks nothing if the unfinished try loses nothing" {
  set_time_limit(2m)
  tab = caught_in_frost()
  tab.click("Try again")
  stay_for(tab, 1)
  tab.visit("/?night=chest-s")
  stay_for(tab, 2)
  play_on_in_logbook(tab, 3)
  expect tab.count(css("dialog")) == 0 and standing(tab) == "Stay in FROST | 2 | 136 | O"
  rows = nights_in(tab)
  expect rows[0].starts_with("CHEST S 2 2 ") and rows[1..] == ["FROST R unfinished, 2 dives 4 4 11"]
}

test "an unfinished try is only given up when you agree" {
  set_time_limit(2m)
  tab = caught_in_frost()
  tab.click("Try again")
  hide_in(tab, "front")
  tab.click("Sniff (3)")
  play_on_in_logbook(tab, 4)
  expect tab.is_visible("Give up your unfinished try?")
  tab.click("Keep it")
  tab.click("Back to the logbook")
  tab.click("Close")
  expect standing(tab) == "Stay in FRONT | 1 | 222 | A" and tab.is_visible("Sniff (2)")

  play_on_in_logbook(tab, 4)
  tab.click("Give it up")
  expect_frost_before_dive_4(tab)
  helpers.spell(tab, "frown")
  expect tab.is_enabled("Hide in FROWN")
  tab.reload()
  expect_frost_before_dive_4(tab)
}

test "playing on asks about another tab's try, and that tab follows if it's given up" {
  set_time_limit(2m)
  reviewing = caught_in_frost()
  trying = open_game()
  trying.click("Try again")
  hide_in(trying, "front")
  play_on_from(reviewing, 4)
  reviewing.press("escape")
  expect reviewing.is_visible("You lasted 4 dives") and trying.is_enabled("Stay in FRONT")
  play_on_from(reviewing, 4)
  reviewing.click("Give it up")
  expect_frost_before_dive_4(reviewing)
  expect_frost_before_dive_4(trying)
}

test "playing on asks about a try that this tab hasn't heard of" {
  set_time_limit(2m)
  tab = caught_in_frost()
  unheard = `{"nights": {"frost-r": {"carried": ["FRONT"]}}}`
  tab.store(:local, "journal", unheard, is_heard: false)
  play_on_from(tab, 4)
  tab.click("Keep it")
  expect nights_in(tab) == ["FROST R unfinished, 1 dive"]
}

test "a dive that she's falling on counts unless it's given up, and then it never lands" {
  set_time_limit(2m)
  (dive, answer, expected) = each(
    (1, "Keep it", "Stay in FRONT | 1 | 222 | A"),
    (1, "Give it up", "Stay in FROST | 0 | 357 | E"),
    (4, "Keep it", "Stay in FRONT | 1 | 222 | A"),
    (4, "Give it up", "Stay in FROST | 3 | 50 | S"),
  )
  tab = caught_in_frost()
  tab.click("Try again")
  helpers.spell(tab, "front")
  tab.press("enter")
  play_on_in_logbook(tab, dive)
  tab.click(answer)
  wait_for_dive()
  tab.reload()
  expect standing(tab) == expected
}

test "playing on works when nothing can be saved, with or without giving a try up" {
  set_time_limit(2m)
  tab = caught_in_frost()
  tab.set_storage_full(true)
  play_on_from(tab, 4)
  expect_frost_before_dive_4(tab)
  play_on_in_logbook(tab, 1)
  tab.click("Give it up")
  expect_frost_before_dive_1(tab)
}
