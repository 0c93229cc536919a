import test_tabs { css, role }
import ./helpers { hide_in, open_game, open_saved, pick, stay_for, text_of }
import ./rules/frost_games { five_dives }

with test_tabs

// The lengths and lists in these tests come from a separate solver, which was written in Python.
test "staying in SNOWY lasts eight dives, and the review shows what else was open" {
  set_time_limit(2m)
  tab = open_game()
  stay_for(tab, 7)
  expect text_of(tab, ".verdict") == "In SNOWY, she finds N in place 2 and knows your word!"
  expect tab.count(css(".review")) == 0
  stay_for(tab, 1)
  expect text_of(tab, ".summary h2") == "You lasted 8 dives"
  expect tab.has_text(css(".summary"), "The longest possible was 16.")
  expect text_of(tab, "[role=tab] b") == "E | S | A | O | T | C | W | N"
  expect text_of(tab, "[role=tab] .hit") == "S | O | W | N"
  expect text_of(tab, "[role=tab] small") == "✓ | −5 | −2 | ✓ | ✓ | −1 | ✓ | ✓"
  expect text_of(tab, ".review dl > div") == "Good for 8 dives SHOWN SHOWY SNOWY"

  tab.click(css("[role=tab]", showing: "−1"))
  expect tab.is_visible(role(:heading, "Hiding places that were open before dive 6"))
  expect text_of(tab, ".account")
    == "You hid in SNOWY. She missed with C, and had 9 words left. That choice cost you 1 dive."
  expect tab.texts(css(".review dl > div")) == [
    "Good for 9 dives SHOWN SHOWY",
    "Good for 8 dives SCOWL SMOKY SNOWY",
    "Out of reach SCOFF SCOLD SCORN SCOUR SHOCK SHORN SMOCK SPOIL SPORK SWORD SWORN",
  ]
  expect text_of(tab, "li[aria-current=true]") == "SNOWY"
  expect text_of(tab, ".review .best") == "Good for 9 dives SHOWN SHOWY"

  tab.click(css("[role=tab]", showing: "−5"))
  expect text_of(tab, ".account")
    == "You hid in SNOWY. She found S, and had 252 words left. That choice cost you 5 dives."

  // SNOWY and its 24 ways out are listed, and the rest of the 4,345 are only counted.
  tab.click(css("[role=tab]:first-child"))
  expect tab.count(css(".review li")) == 25
  expect text_of(tab, ".review .far") == "Out of reach 4,320 words that she also suspected"
}

test "a longest escape is a perfect night, and Try again begins afresh" {
  set_time_limit(2m)
  tab = open_game()
  hide_in(tab, "snowy knows knits knits kilts kills")
  stay_for(tab, 5)
  hide_in(tab, "mills pills rills tills tills")
  expect text_of(tab, ".summary h2") == "You lasted 16 dives"
  expect tab.has_text(css(".summary"), "A perfect night!")
  expect tab.attribute(css("canvas"), "aria-label")
    == "The owl has carried off TILLS, and the lemmings are safe."
  tab.click("Show a longest escape")
  expect text_of(tab, ".route")
    == "SNOWY → KNOWS → KNITS ×2 → KILTS → KILLS ×6 → MILLS → PILLS → RILLS → TILLS ×2"

  tab.click("Try again")
  expect text_of(tab, ".tally dd") == "0 | 4,345 | 24 within reach"
  hide_in(tab, "showy")
  expect tab.is_visible("Stay in SHOWY")
}

test "a worse try is compared with the best one, even after a reload" {
  set_time_limit(2m)
  tab = open_saved(`{"latest": "frost-r", "nights": {"frost-r": {"best": 9}}}`)
  stay_for(tab, 4)
  tab.reload()
  expect text_of(tab, ".summary hgroup")
    == "You lasted 4 dives Your best is 9, and the longest possible was 11."
}

test "a saved best that no game could reach gives way to a real one" {
  set_time_limit(2m)
  tab = open_saved(`{"latest": "frost-r", "nights": {"frost-r": {"best": 12}}}`)
  hide_in(tab, five_dives)
  expect text_of(tab, ".summary hgroup") == "You lasted 5 dives The longest possible was 11."
  tab.click("Try again")
  stay_for(tab, 4)
  expect text_of(tab, ".summary hgroup")
    == "You lasted 4 dives Your best is 5, and the longest possible was 11."
}

test "going from one finished night to a shorter one shows the last dive of the shorter" {
  set_time_limit(2m)
  tab = open_game()
  stay_for(tab, 8)
  pick(tab, "Tonight's puzzle")
  while tab.count(css(".review")) == 0 { stay_for(tab, 1) }
  last_dive = text_of(tab, ".review h3")
  tab.visit("/?night=snowy")
  expect text_of(tab, ".review h3") == "Hiding places that were open before dive 8"
  expect text_of(tab, ".review h3") != last_dive
  pick(tab, "Tonight's puzzle")
  expect text_of(tab, ".review h3") == last_dive
}
