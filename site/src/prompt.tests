import test_tabs
import ./helpers { open_game, pick, stay_for, text_of, wait_for_dive }

with test_tabs

// The words in these tests come from a separate model of the game, which was written in Python.
test "a sniff offers three words for one dive, and pressing one spells it" {
  tab = open_game()
  expect text_of(tab, ".prompt") == "Keep the owl guessing. Change up to two letters, or stay."
  tab.click("Sniff (3)")
  expect text_of(tab, ".scent") == "BLOWY | KNOWN | KNOWS" and tab.is_disabled("Sniff (2)")
  tab.click("KNOWS")
  expect tab.is_enabled("Hide in KNOWS")
  tab.press("enter")
  wait_for_dive()
  expect text_of(tab, ".prompt") == "Her shadow is over S. Change up to two letters, or stay."
}

test "a night has three sniffs, and none is spent on a dive that has begun" {
  tab = open_game()
  tab.press("enter")
  expect tab.is_disabled("Sniff (3)")
  wait_for_dive()
  for left in reverse 1..=3 {
    tab.click("Sniff ({left})")
    stay_for(tab, 1)
  }

  expect tab.is_disabled("Sniff (0)")
  pick(tab, "This night again")
  expect tab.is_enabled("Sniff (3)")
}

test "no sniff is offered when no other word is within reach" {
  tab = open_game()
  tab.click("New night")
  tab.type("Or hide your own word", "affix")
  tab.press("enter")
  expect text_of(tab, ".prompt") == "Her shadow is over E, and no other word is within reach."
  expect tab.is_disabled("Sniff (3)")
}

test "a scent can't change the word once she has begun to fall" {
  tab = open_game()
  tab.click("Sniff (3)")
  tab.press("enter")
  tab.click("KNOWS")
  wait_for_dive()
  expect tab.is_visible("Stay in SNOWY")
}
