import test_tabs { css, wait }
import ./helpers { hide_in, open_game, spell, standing, stay_for, text_of, wait_for_dive }

with test_tabs

// The counts in these tests come from a separate model of the game, which was written in Python.
test "the page says what the owl would learn from the word being spelled" {
  tab = open_game()
  expect text_of(tab, ".verdict") == "In SNOWY, she misses with E and has 2,296 words left."
  spell(tab, "snore")
  expect text_of(tab, ".verdict") == "In SNORE, she finds E in place 5 and has 397 words left."
  tab.click("Hide in SNORE")
  wait_for_dive()
  expect text_of(tab, ".verdict") == "In SNORE, she misses with A and has 226 words left."
}

test "a word that breaks a rule is explained, and can't be carried" {
  set_time_limit(2m)
  tab = open_game()
  hide_in(tab, "snows snows")
  (word, why) = each(
    ("stick", "That's 4 changes from SNOWS. Two is the most."),
    ("snozs", "SNOZS isn't in the lemmings' list of words."),
    ("shoes", "She knows that there's no E."),
    ("snowy", "She knows that S is in places 1 and 5, and nowhere else."),
  )
  hide_in(tab, word)
  expect text_of(tab, ".verdict") == why
  expect tab.is_disabled("Hide in {word.upper_ascii()}") and text_of(tab, ".key.shadowed") == "A"
  tab.click("Put back")
  expect tab.is_enabled("Stay in SNOWS")
}

test "the keys show her hits, her misses and her shadow" {
  tab = open_game()
  hide_in(tab, "snowy snowy snowy")
  expect text_of(tab, ".key.missed") == "E | A" and text_of(tab, ".key.found") == "S"
  expect text_of(tab, ".key.shadowed") == "O"
}

test "no key is under her shadow once she has caught the word" {
  tab = open_game("/?night=expel")
  stay_for(tab, 5)
  expect tab.count(css(".key.shadowed")) == 1
  tab.press("enter")
  wait(1s)
  expect text_of(tab, ".verdict") == "She knows that it's EXPEL."
  expect text_of(tab, ".key.shadowed") == ""
}

test "the arrows, Backspace and Escape edit the word" {
  tab = open_game()
  tab.press("right")
  spell(tab, "hx")
  expect tab.is_visible("Hide in SHXWY")
  tab.press("backspace")
  expect tab.is_visible("Hide in SHOWY")
  tab.press("ctrl+c")
  expect tab.is_visible("Hide in SHOWY")
  tab.press("escape")
  expect tab.is_visible("Stay in SNOWY")
}

test "the left arrow wraps around, and Erase on the screen takes back a letter at a time" {
  tab = open_game("/?night=frost-r")
  tab.press("left")
  tab.press("left")
  spell(tab, "wn")
  expect tab.is_enabled("Hide in FROWN")
  tab.click("Erase")
  expect text_of(tab, ".verdict") == "FROWT isn't in the lemmings' list of words."
  tab.click("Erase")
  expect tab.is_enabled("Stay in FROST")
}

test "Enter starts the dive after a key on the screen is clicked, and doesn't press it again" {
  tab = open_game()
  tab.click("S")
  tab.click("H")
  tab.press("enter")
  wait_for_dive()
  expect tab.is_visible("Stay in SHOWY") and text_of(tab, ".key.missed") == "E"
}

test "Enter on a button presses that button" {
  tab = open_game()
  spell(tab, "showy")
  tab.press_in("Put back", "enter")
  wait_for_dive()
  expect tab.is_visible("Stay in SNOWY") and tab.count(css(".key.missed")) == 0
}

test "the word can't be changed once she has begun to fall" {
  tab = open_game()
  spell(tab, "showy")
  tab.press("enter")
  spell(tab, "snore")
  tab.press("escape")
  tab.press("backspace")
  wait_for_dive()
  expect text_of(tab, ".verdict") == "In SHOWY, she finds S in place 1 and has 252 words left."
}

test "the next word can be typed while she climbs" {
  tab = open_game("/?night=frost-r")
  tab.press("enter")
  wait(1s)
  spell(tab, "front")
  expect tab.is_disabled("Hide in FRONT")
  wait_for_dive()
  expect standing(tab) == "Hide in FRONT | 1 | 222 | A" and tab.is_enabled("Hide in FRONT")
}

test "pressing Enter twice, or holding it down, makes one dive" {
  tab = open_game()
  tab.press("enter")
  wait(1s)
  tab.key_down("enter")
  wait_for_dive()
  tab.key_repeat("enter")
  wait_for_dive()
  expect text_of(tab, ".key.shadowed") == "S"
}
