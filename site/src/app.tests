import test_tabs { BrowserTab, css }
import ./helpers { open_game, spell, stay_for }

with test_tabs

fn is_on_screen(tab: BrowserTab, selector: Str, width: Int, height: Int) -> Bool {
  box = tab.bounding_box(css(selector))
  box.x >= 0.0
    and box.y >= 0.0
    and box.x + box.width <= F64(width)
    and box.y + box.height <= F64(height)
}

test "the picture and the keys fit a phone that's held either way, and so does the review" {
  set_time_limit(2m)
  (width, height) = each((340, 620), (740, 340))
  tab = open_game("/?night=frost-r")
  tab.resize(width, height)
  for part in ["canvas", "header button:last-child", ".keyboard", ".actions .primary"] {
    expect is_on_screen(tab, part, width, height)
  }

  stay_for(tab, 4)
  expect tab.is_visible("You lasted 4 dives") and not tab.overflows_horizontally(css("html"))
}

test "the dive button isn't cut off on a narrow phone" {
  tab = open_game("/?night=mommy")
  tab.resize(320, 640)
  expect is_on_screen(tab, ".actions .primary", 320, 640)
}

test "on a phone, playing on by keyboard shows the whole game and takes a word straight away" {
  set_time_limit(2m)
  (width, height, key) = each((320, 640, "enter"), (610, 340, "space"))
  tab = open_game("/?night=frost-r")
  tab.resize(width, height)
  stay_for(tab, 4)
  for _ in 0..8 {
    if not tab.is_focused("Play on from here") { tab.press("tab") }
  }

  expect is_on_screen(tab, ".play-on", width, height)
  tab.press(key)
  spell(tab, "frown")
  expect tab.is_enabled("Hide in FROWN") and tab.texts(css("#dives")) == ["3"]
  for part in ["canvas", ".keyboard", ".actions .primary"] {
    expect is_on_screen(tab, part, width, height)
  }
}

// 610 is about the narrowest screen that has the keys beside the picture.
test "at each size of phone, the controls fit and the keys stay put, whatever is spelled" {
  set_time_limit(2m)
  (width, height) = each((320, 640), (340, 640), (375, 667), (610, 340), (640, 360), (740, 340))
  tab = open_game()
  tab.resize(width, height)
  keys = tab.bounding_box(css(".keyboard"))
  tab.click("Sniff (3)")
  for letters in ["iiiii", "wwwww"] {
    spell(tab, letters)
    expect tab.bounding_box(css(".keyboard")) == keys
    for part in [".prompt", ".verdict", ".keyboard", ".actions .primary"] {
      expect is_on_screen(tab, part, width, height) and not tab.overflows_horizontally(css(part))
    }
  }
}

test "nothing that's pressed or typed breaks the page" {
  set_time_limit(2m)
  tab = open_game("/?night=frost-r")
  stay_for(tab, each(0, 4))
  tab.run_random_steps(40)
}
