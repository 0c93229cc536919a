import test_tabs { BrowserTab, css }
import ./helpers { Overhang, open_game, overhang, resize, spell, stay_for, tab_to, text_of }

with test_tabs

test "the short game in README.md goes as it says" {
  set_time_limit(2m)
  tab = open_game("/?night=frost-r")
  for (word, verdict) in [
    ("frost", "In FROST, she misses with E and has 222 words left."),
    ("frost", "In FROST, she misses with A and has 136 words left."),
    ("frost", "In FROST, she finds O in place 3 and has 50 words left."),
    ("cross", "In CROSS, she finds S in places 4 and 5 and has 3 words left."),
    ("cross", "In CROSS, she finds C in place 1 and knows your word!"),
  ] {
    spell(tab, word)
    expect text_of(tab, ".verdict") == verdict
    stay_for(tab, 1)
  }

  expect text_of(tab, ".summary hgroup") == "You lasted 5 dives The longest possible was 11."
}

test "the picture and the keys fit a phone that's held either way, and so does the review" {
  set_time_limit(2m)
  (width, height) = each((340, 620), (740, 340))
  tab = open_game("/?night=frost-r")
  screen = resize(tab, width, height)
  for part in ["canvas", "header button:last-child", ".keyboard", ".actions .primary"] {
    expect overhang(tab, css(part), screen) == Overhang {}
  }

  stay_for(tab, 4)
  expect tab.is_visible("You lasted 4 dives") and not tab.overflows_horizontally(css("html"))
}

test "the dive button isn't cut off on a narrow phone" {
  tab = open_game("/?night=mommy")
  screen = resize(tab, 320, 640)
  expect overhang(tab, css(".actions .primary"), screen) == Overhang {}
}

test "on a phone, playing on by keyboard shows the whole game and takes a word straight away" {
  set_time_limit(2m)
  (width, height, key) = each((320, 640, "enter"), (610, 340, "space"))
  tab = open_game("/?night=frost-r")
  screen = resize(tab, width, height)
  stay_for(tab, 4)
  tab_to(tab, "Play on from here")
  expect overhang(tab, css(".play-on"), screen) == Overhang {}
  tab.press(key)
  spell(tab, "frown")
  expect tab.is_enabled("Hide in FROWN") and tab.texts(css("#dives")) == ["3"]
  for part in ["canvas", ".keyboard", ".actions .primary"] {
    expect overhang(tab, css(part), screen) == Overhang {}
  }
}

// 610 is about the narrowest screen that has the keys beside the picture.
test "at each size of phone, the controls fit and the keys stay put, whatever is spelled" {
  set_time_limit(2m)
  (width, height) = each((320, 640), (340, 640), (375, 667), (610, 340), (640, 360), (740, 340))
  tab = open_game()
  screen = resize(tab, width, height)
  keys = tab.bounding_box(css(".keyboard"))
  tab.click("Sniff (3)")
  for letters in ["iiiii", "wwwww"] {
    spell(tab, letters)
    expect tab.bounding_box(css(".keyboard")) == keys
    for part in [".prompt", ".verdict", ".keyboard", ".actions .primary"] {
      expect overhang(tab, css(part), screen) == Overhang {}
        and not tab.overflows_horizontally(css(part))
    }
  }
}

test "nothing that's pressed or typed breaks the page" {
  set_time_limit(2m)
  tab = open_game("/?night=frost-r")
  stay_for(tab, each(0, 4))
  tab.run_random_steps(40)
}
