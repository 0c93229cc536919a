import test_tabs { role }
import ./helpers { open_game, spell, text_of, wait_for_dive }

with test_tabs

test "reading the rules leaves a half-made move as it was" {
  tab = open_game()
  spell(tab, "sh")
  tab.click("How to play")
  expect tab.has_text(role(:dialog), "Keep her guessing for as many dives as you can.")
  expect tab.has_text(role(:dialog), "The Logbook lists your nights")
  expect tab.has_text(role(:dialog), "pick that dive in its review and press Play on from here.")
  tab.press("escape")
  spell(tab, "own")
  tab.press("enter")
  wait_for_dive()
  expect tab.is_visible("Stay in SHOWN") and text_of(tab, "#dives") == "1"
}
