import test_tabs { BrowserTab, css, role }
import ./helpers {
  copied_result, hide_in, hide_own_word, nights_in, open_game, pick, stay_for, text_of,
  wait_for_dive,
}

with test_tabs

fn choose_row(tab: BrowserTab, start: Str) {
  tab.click("Logbook")
  tab.click(start)
}

fn open_saved(journal: Str) -> BrowserTab {
  tab = open_game()
  tab.store(:local, "journal", journal)
  tab.reload()
  tab
}

test "a dive lists a night and moves it to the top, and opening it or sniffing doesn't" {
  set_time_limit(2m)
  tab = open_game("/?night=frost-r")
  tab.click("Sniff (3)")
  tab.click("Logbook")
  expect tab.has_text(role(:dialog), "No nights yet.") and tab.count(css("tr")) == 0
  tab.press("escape")
  stay_for(tab, 2)
  hide_own_word(tab, "snowy")
  stay_for(tab, 1)
  rows: List<Text> = ["SNOWY dark unfinished, 1 dive", "FROST R unfinished, 2 dives"]
  expect nights_in(tab) == rows
  choose_row(tab, "FROST")
  expect text_of(tab, "#dives, #suspects") == "2 | 136" and tab.is_enabled("Sniff (2)")
  tab.click("Sniff (2)")
  expect nights_in(tab) == rows
  stay_for(tab, 1)
  expect nights_in(tab) == ["FROST R unfinished, 3 dives", "SNOWY dark unfinished, 1 dive"]
}

test "a game that's given up counts for nothing" {
  set_time_limit(2m)
  tab = open_game("/?night=frost-r")
  stay_for(tab, 2)
  pick(tab, "This night again")
  expect nights_in(tab) == ["FROST R"]
  hide_in(tab, "frost frost frost cross cross")
  expect nights_in(tab) == ["FROST R 5 5 11"]
  expect copied_result(tab) == "Under the Owl: I lasted 5 dives from FROST, of a possible 11."
}

test "an open logbook follows another tab" {
  set_time_limit(2m)
  (reading, playing) = (open_game(), open_game("/?night=frost-r"))
  reading.click("Logbook")
  stay_for(playing, 3)
  expect text_of(reading, "tr[data-night]") == "FROST R unfinished, 3 dives"
  stay_for(playing, 1)
  expect text_of(reading, "tr[data-night]") == "FROST R 4 4 11"
  reading.click("FROST")
  expect reading.is_visible("You lasted 4 dives")
}

test "while she falls, choosing the same night keeps the dive, and another night takes it back" {
  set_time_limit(2m)
  tab = open_saved(`{"nights": {"snowy": {"carried": ["SNOWY"]}, "frost-r": {"best": 4}}}`)
  (chosen, left) = each(("SNOWY", "2 dives"), ("FROST", "1 dive"))
  tab.press("enter")
  choose_row(tab, chosen)
  wait_for_dive()
  expect nights_in(tab).has("SNOWY dark unfinished, {left}")
}

test "choosing a night doesn't write over a try that this tab hasn't heard of" {
  finished = `{"nights": {"frost-r": {"carried": ["FROST", "FROST", "FROST", "FROST"]}}}`
  tab = open_saved(finished)
  tab.click("Logbook")
  tab.store(:local, "journal", `{"nights": {"frost-r": {"carried": ["FROST"]}}}`, is_heard: false)
  tab.click("FROST")
  tab.reload()
  expect text_of(tab, "#dives") == "1"
}

test "a saved code that names no night has no row" {
  tab = open_saved(
    `{"nights": {"qqqqq": {"best": 3}, "FROST-R": {"best": 4}, "frost-r": {"best": 11}}}`
  )
  expect nights_in(tab) == ["FROST R – 11 perfect 11"]
}

test "the nights that don't fit one page are on the next" {
  codes: List<Text> = "track risky miner gator chest aught expel mommy snowy frost bread".words()
    .list()
    .map(it => "{it}")
  entries = codes.map(it => `"` + it + `": {"carried": ["` + it + `"]}`).join(",")
  tab = open_saved(`{"nights": {` + entries + "}}")
  tab.click("Logbook")
  expect text_of(tab, ".row-link")
    == "AUGHT | BREAD | CHEST | EXPEL | FROST | GATOR | MINER | MOMMY | RISKY | SNOWY"
  tab.click("Next page")
  expect text_of(tab, "tr[data-night]") == "TRACK dark unfinished, 1 dive"
}
