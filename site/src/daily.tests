import clock { FakeClock }
import test_tabs { BrowserTab, css, wait }
import ./helpers {
  copied_result, open_game, open_in, open_saved, overhang, pass, pick, play_on_from, stay_for,
  text_of, wait_for_dive,
}

with test_tabs

fn utc(moment: Str) -> Moment { time.parse("{moment}Z") else panic("{moment} isn't a time") }

fn open_calendar(tab: BrowserTab) {
  tab.click("Logbook")
  tab.click("Daily puzzles")
}

// The streak, the longest streak and the last few dates.
fn calendar_in(tab: BrowserTab, dates: Int) -> Text {
  open_calendar(tab)
  shown = text_of(tab, ".streaks dd, .dates li:nth-last-child(-n + {dates})")
  tab.click("Close")
  shown
}

test "dates that are kept make a streak, and one that's made up later doesn't"
    with Clock = FakeClock { ms: utc("2027-01-07T12:00:00").ms() } {
  set_time_limit(4m)
  tab = open_game()
  for dives in [8, 5] {
    pick(tab, "Tonight's puzzle")
    stay_for(tab, dives)
    pass(tab, 24h)
  }

  open_calendar(tab)
  expect tab.count(css(".date")) == 28
    and text_of(tab, ".dates li:first-child") == "Dec 13 AUGHT unplayed"
  tab.click("Close")
  expect calendar_in(tab, 3)
    == "2 | 2 | Jan 7 MINER 8 dives kept | Jan 8 GATOR 5 dives kept | Jan 9 RISKY unplayed"
  tab.visit("/?night=risky-y")
  stay_for(tab, 10)
  expect calendar_in(tab, 1) == "3 | 3 | Jan 9 RISKY 10 dives kept"

  pass(tab, 48h)
  expect calendar_in(tab, 2) == "0 | 3 | Jan 10 CHEST unplayed | Jan 11 TRACK unplayed"
  open_calendar(tab)
  tab.click(css(".date", showing: "Jan 10"))
  stay_for(tab, 2)
  expect calendar_in(tab, 2) == "0 | 3 | Jan 10 CHEST 2 dives | Jan 11 TRACK unplayed"
  pick(tab, "Tonight's puzzle")
  stay_for(tab, 7)
  open_calendar(tab)
  expect text_of(tab, ".streaks dd") == "1 | 3"
  expect text_of(tab, ".kept strong") == "MINER | GATOR | RISKY | TRACK"
}

test "a date isn't kept by a last strike after it or before it, and is by a replay on it"
    with Clock = FakeClock { ms: utc("2027-01-08T23:59:00").ms() } {
  set_time_limit(4m)
  tab = open_game()
  pick(tab, "Tonight's puzzle")
  stay_for(tab, 4)

  // She starts to fall before midnight, and strikes after it.
  pass(tab, utc("2027-01-09T00:00:00") - Clock.now() - 300ms)
  expect calendar_in(tab, 1) == "0 | 0 | Jan 8 GATOR unfinished"
  stay_for(tab, 1)
  expect calendar_in(tab, 2) == "0 | 0 | Jan 8 GATOR 5 dives | Jan 9 RISKY unplayed"
  tab.visit("/?night=chest-s")
  stay_for(tab, 2)
  expect calendar_in(tab, 1) == "0 | 0 | Jan 9 RISKY unplayed"

  pass(tab, 24h)
  tab.reload()
  expect calendar_in(tab, 1) == "0 | 0 | Jan 10 CHEST 2 dives"
  tab.click("Try again")
  stay_for(tab, 2)
  expect calendar_in(tab, 1) == "1 | 1 | Jan 10 CHEST 2 dives kept"
}

test "playing on keeps no date, and finishing that game does"
    with Clock = FakeClock { ms: utc("2027-01-09T12:00:00").ms() } {
  set_time_limit(2m)
  tab = open_game("/?night=chest-s")
  stay_for(tab, 2)
  pass(tab, 24h)
  play_on_from(tab, 2)
  expect text_of(tab, "#dives, #suspects") == "1 | 8"
  expect calendar_in(tab, 1) == "0 | 0 | Jan 10 CHEST 2 dives"
  stay_for(tab, 1)
  expect calendar_in(tab, 1) == "1 | 1 | Jan 10 CHEST 2 dives kept"
}

test "tonight's puzzle isn't one that was done on an earlier date"
    with Clock = FakeClock { ms: utc("2027-03-10T12:00:00").ms() } {
  set_time_limit(4m)
  tab = open_game()
  pick(tab, "Tonight's puzzle")
  stay_for(tab, 6)
  expect calendar_in(tab, 1) == "1 | 1 | Mar 10 SWORN 6 dives kept"

  pass(tab, utc("2027-06-05T12:00:00") - Clock.now())
  pick(tab, "Tonight's puzzle")
  expect text_of(tab, "#dives") == "0" and not tab.is_visible("Stay in SWORN")
  word = text_of(tab, ".actions .primary").replace("Stay in ", "")
  expect calendar_in(tab, 3)
    == "0 | 1 | Jun 3 CLOUT unplayed | Jun 4 HOSED unplayed | Jun 5 {word} unplayed"
  while tab.count(css(".review")) == 0 { stay_for(tab, 1) }
  dives = text_of(tab, "#dives")
  expect calendar_in(tab, 1) == "1 | 1 | Jun 5 {word} {dives} dives kept"
  expect copied_result(tab).contains(word) and not copied_result(tab).contains("(replay)")
}

// A test's clock starts on 1 March 2027, whose puzzle is HEART with R glimpsed.
test "a finished puzzle opens on its review, and beginning it again keeps its score and date" {
  set_time_limit(2m)
  tab = open_game()
  pick(tab, "Tonight's puzzle")
  stay_for(tab, 7)
  pick(tab, "Dark night")
  pick(tab, "Tonight's puzzle")
  expect tab.is_visible("You lasted 7 dives") and text_of(tab, "#dives") == "7"
  pick(tab, "This night again")
  expect text_of(tab, "#dives, #suspects") == "0 | 209"
  expect calendar_in(tab, 1) == "1 | 1 | Mar 1 HEART 7 dives kept"
}

test "while she falls, choosing today keeps the dive, and Tonight's puzzle takes it back" {
  set_time_limit(2m)
  tab = open_game()
  pick(tab, "Tonight's puzzle")
  tab.press("enter")
  open_calendar(tab)
  tab.click(css("[aria-current=date]"))
  expect text_of(tab, "#dives") == "0"
  wait_for_dive()
  expect text_of(tab, "#dives, #suspects") == "1 | 104"

  tab.press("enter")
  expect tab.is_disabled("Stay in HEART")
  pick(tab, "Tonight's puzzle")
  wait_for_dive()
  expect text_of(tab, "#dives, #suspects") == "1 | 104"
}

test "the calendar has 28 different puzzles"
    with Clock = FakeClock { ms: utc("2027-10-27T12:00:00").ms() } {
  tab = open_game()
  open_calendar(tab)
  expect Set.of(tab.texts(css(".date strong"))).size == 28
}

test "on a phone, the calendar opens with today in view, and the streak and Close too" {
  set_time_limit(2m)
  (width, height) = each((320, 640), (320, 480), (610, 340), (740, 340))
  tab = open_game()
  tab.resize(width, height)
  open_calendar(tab)

  // Scrolling stops at a whole pixel.
  expect overhang(tab, css("[aria-current=date]"), tab.bounding_box(css(".dates"))).upright < 1.0
  for part in [css("[aria-current=date]"), css("#streak"), "Close"] {
    expect overhang(tab, part, tab.bounding_box(css("dialog"))).upright < 1.0
  }
}

test "an open calendar follows the player's own midnight, and another tab"
    with Clock = FakeClock { ms: utc("2027-01-09T14:59:50").ms() } {
  set_time_limit(2m)
  (reading, playing) = (open_in("Asia/Tokyo"), open_in("Asia/Tokyo"))
  open_calendar(reading)
  expect text_of(reading, "[aria-current=date]") == "Jan 9 RISKY unplayed"
  wait(11s)
  expect text_of(reading, "[aria-current=date]") == "Jan 10 CHEST unplayed"
  pick(playing, "Tonight's puzzle")
  stay_for(playing, 2)
  expect text_of(reading, "#streak, [aria-current=date]") == "1 | Jan 10 CHEST 2 dives kept"
}

test "an old save's finished puzzle keeps no date until it's finished again"
    with Clock = FakeClock { ms: utc("2027-01-10T12:00:00").ms() } {
  set_time_limit(2m)
  tab = open_saved(`{"nights": {"chest-s": {"carried": ["CHEST", "CHEST"], "best": 2}}}`)
  pick(tab, "Tonight's puzzle")
  expect calendar_in(tab, 1) == "0 | 0 | Jan 10 CHEST –"
  tab.click("Try again")
  stay_for(tab, 2)
  expect calendar_in(tab, 1) == "1 | 1 | Jan 10 CHEST – kept"
}
