import json
import test_tabs { BrowserTab, css, role }
import ./helpers {
  caught_in_frost, copied_result, hide_in, hide_own_word, nights_in, open_game, open_saved, pick,
  reload_from, standing, stay_for, text_of, wait_for_dive,
}
import ./rules/frost_games {
  another_five_dives, eleven_dives, five_dives, four_dives, from_dive, frost_result, nine_dives,
  six_dives, words_of,
}

with test_tabs

fn choose_row(tab: BrowserTab, start: Str) {
  tab.click("Logbook")
  tab.click(css(".row-link", text: start))
}

test "a dive lists a night and moves it to the top, and opening it or sniffing doesn't" {
  set_time_limit(2m)
  tab = open_game("/?night=frost-r")
  tab.click("Sniff (3)")
  tab.click("Logbook")
  expect tab.has_text(role(:dialog), "No nights yet.") and tab.count(css("tr")) == 0
  tab.press("escape")
  stay_for(tab, 2)
  hide_own_word(tab, "snowy")
  stay_for(tab, 1)
  rows: List<Text> = ["SNOWY dark unfinished, 1 dive", "FROST R unfinished, 2 dives"]
  expect nights_in(tab) == rows
  choose_row(tab, "FROST")
  expect standing(tab) == "Stay in FROST | 2 | 136 | O" and tab.is_enabled("Sniff (2)")
  tab.click("Sniff (2)")
  expect nights_in(tab) == rows
  stay_for(tab, 1)
  expect nights_in(tab) == ["FROST R unfinished, 3 dives", "SNOWY dark unfinished, 1 dive"]
}

// Games of 4, 9 and 6 dives.
fn play_frost_three_times() -> BrowserTab {
  tab = caught_in_frost()
  expect copied_result(tab) == frost_result(4)
  tab.click("Try again")
  hide_in(tab, nine_dives)
  expect copied_result(tab) == "{frost_result(9)} (replay)"
  tab.click("Try again")
  hide_in(tab, six_dives)
  expect tab.is_visible("You lasted 6 dives")
  tab
}

test "the first and best games are stored, and can be reviewed in the middle of another try" {
  set_time_limit(4m)
  tab = play_frost_three_times()
  expect nights_in(tab) == ["FROST R 4 9 11"]
  tab.reload()
  expect nights_in(tab) == ["FROST R 4 9 11"]

  tab.click("Try again")
  tab.click("Sniff (3)")
  stay_for(tab, 1)
  tab.click("Logbook")
  expect text_of(tab, "tbody tr") == "FROST R unfinished, 1 dive 4 9 11"
  tab.click("Best game of FROST, R glimpsed: 9 dives")
  tab.click(css("dialog .dives [role=tab]:nth-child(4)"))
  expect tab.is_visible("You lasted 9 dives") and text_of(tab, "li[aria-current=true]") == "FROWN"
  expect copied_result(tab, within: "dialog") == "{frost_result(9)} (replay)"
  tab.click("Back to the logbook")
  tab.click("First game of FROST, R glimpsed: 4 dives")
  expect text_of(tab, ".summary hgroup")
    == "You lasted 4 dives Your best is 9, and the longest possible was 11."
  expect copied_result(tab, within: "dialog") == frost_result(4)
  tab.click("Back to the logbook")

  tab.click("FROST, R glimpsed")
  expect standing(tab) == "Stay in FROST | 1 | 222 | A" and tab.is_enabled("Sniff (2)")
  hide_in(tab, from_dive(2, eleven_dives))
  expect nights_in(tab) == ["FROST R 4 11 perfect 11"]
}

test "a replay that ties with the best game doesn't take its place" {
  set_time_limit(2m)
  tab = open_game("/?night=frost-r")
  hide_in(tab, five_dives)
  tab.click("Try again")
  hide_in(tab, another_five_dives)
  expect copied_result(tab) == "{frost_result(5)} (replay)"
  expect nights_in(tab) == ["FROST R 5 5 11"]
  tab.click("Logbook")
  tab.click("Best game of FROST, R glimpsed: 5 dives")
  tab.click(css("dialog .dives [role=tab]:first-child"))
  expect text_of(tab, "dialog li[aria-current=true]") == "FROST"
  expect copied_result(tab, within: "dialog") == frost_result(5)
}

test "a bare best outlasts a shorter game, unless no game could reach it" {
  set_time_limit(2m)
  (best, before, comparison, after) = each(
    (11, "– 11 perfect", "Your best is 11, and the longest possible was 11.", "– 11 perfect"),
    (12, "– –", "The longest possible was 11.", "– 4"),
  )
  tab = open_saved(
    json.fill(`{"latest":"frost-r","nights":{"frost-r":{"carried":[],"sniffs":[],"best":?}}}`, best)
  )
  expect nights_in(tab) == ["FROST R {before} 11"]
  stay_for(tab, 4)
  expect text_of(tab, ".summary hgroup") == "You lasted 4 dives {comparison}"
  expect copied_result(tab) == "{frost_result(4)} (replay)"
  expect nights_in(tab) == ["FROST R {after} 11"]
}

test "an old save's nights have no first score, and a bare best until a game matches it" {
  set_time_limit(2m)
  snowy = json.fill_raw(`{"carried":["SNOWY"],"sniffs":[],"best":0}`)
  frost = json.fill_raw(`{"carried":?,"sniffs":[],"best":9}`, words_of(four_dives))
  tab = open_saved(json.fill(`{"latest":"snowy","nights":{"snowy":?,"frost-r":?}}`, snowy, frost))
  tab.click("Logbook")
  expect text_of(tab, "tbody tr") == "FROST R – 9 11 | SNOWY dark unfinished, 1 dive"
  expect tab.count(css("button.figure")) == 0
  tab.click("FROST, R glimpsed")
  tab.click("Try again")
  hide_in(tab, nine_dives)
  expect copied_result(tab) == "{frost_result(9)} (replay)"
  tab.click("Logbook")
  expect text_of(tab, "tbody tr") == "FROST R – 9 11 | SNOWY dark unfinished, 1 dive"
  tab.click("Best game of FROST, R glimpsed: 9 dives")
  expect text_of(tab, "dialog .summary h2") == "You lasted 9 dives"
}

test "a save from before tries were numbered keeps its try, its scores and its dates" {
  set_time_limit(2m)
  tab = open_saved("""
    \{"latest":"chest-s","nights":\{"chest-s":\{
    "carried":["CHEST"],"sniffs":[0],"is_replay":false,"had_dives":true,
    "first_game":\{"carried":["CHEST","CHEST"],"is_replay":false},
    "best_game":\{"carried":["CHEST","CHEST"],"is_replay":false},"best":0}},
    "dived":["chest-s"],"kept_dates":["2027-01-10"]}
    """)
  expect text_of(tab, "#dives") == "1" and tab.is_visible("Sniff (2)")
  stay_for(tab, 1)
  expect copied_result(tab).ends_with("(replay)")
  tab.click("Logbook")
  expect text_of(tab, "button.figure") == "2 | 2"
  tab.click("Daily puzzles")
  expect text_of(tab, "#longest-streak") == "1"
}

test "damage to a night loses just that night, and damage to a stored game just its score" {
  set_time_limit(4m)
  tab = play_frost_three_times()
  hide_own_word(tab, "snowy")
  stay_for(tab, 1)
  saved = tab.stored(:local, "journal") else panic("it was saved")

  unreadable = saved.replace(`["SNOWY"]`, "7")
  reload_from(tab, unreadable)
  expect nights_in(tab) == ["FROST R 4 9 11"] and tab.stored(:local, "journal.unread") == unreadable

  reload_from(tab, saved.replace("FROWN", "QUEEN"))
  expect nights_in(tab) == ["SNOWY dark unfinished, 1 dive", "FROST R 4 6 11"]
  choose_row(tab, "FROST")
  expect tab.is_visible("You lasted 6 dives")
}

test "a stored game can be reviewed while she falls, and the dive still counts" {
  set_time_limit(2m)
  tab = caught_in_frost()
  tab.click("Try again")
  tab.press("enter")
  tab.click("Logbook")
  tab.click("First game of FROST, R glimpsed: 4 dives")
  wait_for_dive()
  tab.click("Back to the logbook")
  expect text_of(tab, "tbody tr") == "FROST R unfinished, 1 dive 4 4 11"
}

test "a game that's given up counts for nothing" {
  set_time_limit(2m)
  tab = open_game("/?night=frost-r")
  stay_for(tab, 2)
  pick(tab, "This night again")
  expect nights_in(tab) == ["FROST R"]
  hide_in(tab, five_dives)
  expect nights_in(tab) == ["FROST R 5 5 11"]
  expect copied_result(tab) == frost_result(5)
}

test "an open logbook follows another tab" {
  set_time_limit(2m)
  (reading, playing) = (open_game(), open_game("/?night=frost-r"))
  reading.click("Logbook")
  stay_for(playing, 3)
  expect text_of(reading, "tbody tr") == "FROST R unfinished, 3 dives"
  stay_for(playing, 1)
  expect text_of(reading, "tbody tr") == "FROST R 4 4 11"
  reading.click("FROST, R glimpsed")
  expect reading.is_visible("You lasted 4 dives")
}

test "while she falls, choosing the same night keeps the dive, and another night takes it back" {
  set_time_limit(2m)
  tab = open_saved(`{"nights": {"snowy": {"carried": ["SNOWY"]}, "frost-r": {"best": 4}}}`)
  (chosen, left) = each(("SNOWY", "2 dives"), ("FROST", "1 dive"))
  tab.press("enter")
  choose_row(tab, chosen)
  wait_for_dive()
  expect nights_in(tab).has("SNOWY dark unfinished, {left}")
}

test "choosing a night doesn't write over a try that this tab hasn't heard of" {
  tab = open_saved(json.fill(`{"nights": {"frost-r": {"carried": ?}}}`, words_of(four_dives)))
  tab.click("Logbook")
  tab.store(:local, "journal", `{"nights": {"frost-r": {"carried": ["FROST"]}}}`, is_heard: false)
  tab.click("FROST, R glimpsed")
  tab.reload()
  expect text_of(tab, "#dives") == "1"
}

test "a saved code that names no night has no row" {
  tab = open_saved(
    `{"nights": {"qqqqq": {"best": 3}, "FROST-R": {"best": 4}, "frost-r": {"best": 11}}}`
  )
  expect nights_in(tab) == ["FROST R – 11 perfect 11"]
}

test "the nights that don't fit one page are on the next" {
  codes = words_of("track risky miner gator chest aught expel mommy snowy frost bread")
  nights = Map.of(codes, code => (code, json.fill_raw(`{"carried": [?]}`, code)))
  tab = open_saved(json.fill(`{"nights": ?}`, nights))
  tab.click("Logbook")
  expect text_of(tab, ".row-link")
    == "AUGHT | BREAD | CHEST | EXPEL | FROST | GATOR | MINER | MOMMY | RISKY | SNOWY"
  tab.click("Next page")
  expect text_of(tab, "tbody tr") == "TRACK dark unfinished, 1 dive"
}
