import test_tabs { BoundingBox, BrowserTab, css, open_blank_tab, open_tab, wait }

// Painting is most of what a test costs, so this has few frames.
pub fn open_game(address: Str = "/") -> BrowserTab {
  tab = open_tab(address)
  tab.set_frame_rate(1)
  tab
}

// Tabs in the same zone share a browser, and so a save.
pub fn open_in(zone: Str) -> BrowserTab {
  tab = open_blank_tab(browser: zone)
  tab.set_time_zone(zone)
  tab.visit("/")
  tab.set_frame_rate(1)
  tab
}

// Starts from this text as the saved journal. Tests write that out, so that they don't follow a
// change to its shape.
pub fn open_saved(journal: Str) -> BrowserTab {
  tab = open_game()
  reload_from(tab, journal)
  tab
}

pub fn reload_from(tab: BrowserTab, journal: Str?) {
  tab.store(:local, "journal", journal)
  tab.reload()
}

// The review of a first game of four dives.
pub fn caught_in_frost() -> BrowserTab {
  tab = open_game("/?night=frost-r")
  stay_for(tab, 4)
  tab
}

// At this size the canvas is 530 pixels high, so one pixel is one unit of the picture.
pub fn open_picture() -> BrowserTab {
  tab = open_game()
  tab.resize(1000, 820)
  tab.set_frame_rate(5)
  tab
}

pub fn wait_for_dive() { wait(1700ms) }

// A hidden tab paints no frames, so a day passes at once.
pub fn pass(tab: BrowserTab, span: Duration) {
  tab.hide()
  wait(span)
  tab.show()
}

pub fn tab_to(tab: BrowserTab, target: Str) {
  for _ in 0..8 {
    if not tab.is_focused(target) { tab.press("tab") }
  }

  expect tab.is_focused(target)
}

pub fn spell(tab: BrowserTab, letters: Str) {
  for letter in letters.lower_ascii().chars { tab.press("{letter}") }
}

// Carries each of the words into a dive.
pub fn hide_in(tab: BrowserTab, words: Str) {
  for word in words.words() {
    spell(tab, word)
    tab.press("enter")
    wait_for_dive()
  }
}

pub fn stay_for(tab: BrowserTab, dives: Int) {
  for _ in 0..dives {
    tab.press("enter")
    wait_for_dive()
  }
}

pub fn pick(tab: BrowserTab, name: Str) {
  tab.click("New night")
  tab.click(css(".choice", showing: name))
}

pub fn hide_own_word(tab: BrowserTab, word: Str) {
  tab.click("New night")
  tab.type("Or hide your own word", word)
  tab.press("enter")
}

pub fn play_on_from(tab: BrowserTab, dive: Int, within: Str = "main >") {
  tab.click(css("{within} .review [role=tab]:nth-child({dive})"))
  tab.click(css("{within} .review button", text: "Play on from here"))
}

// Returns the box of the whole window.
pub fn resize(tab: BrowserTab, width: Int, height: Int) -> BoundingBox {
  tab.resize(width, height)
  BoundingBox { x: 0.0, y: 0.0, width: F64(width), height: F64(height) }
}

pub fn text_of(tab: BrowserTab, selector: Str) -> Text { tab.texts(css(selector)).join(" | ") }

// The dive button, the dives, her suspects and the key under her shadow.
pub fn standing(tab: BrowserTab) -> Text {
  text_of(tab, ".actions .primary") + " | " + text_of(tab, "#dives, #suspects, .key.shadowed")
}

// The first line of what Copy result gives.
pub fn copied_result(tab: BrowserTab, within: Str = "main >") -> Text {
  tab.click(css("{within} .review button", text: "Copy result"))
  (tab.copied() else "").cut('\n').0
}

// Opens the logbook, reads its nights and closes it again.
pub fn nights_in(tab: BrowserTab) -> List<Text> {
  tab.click("Logbook")
  rows = tab.texts(css("tbody tr"))
  tab.click("Close")
  rows
}

// The most pixels by which something sticks out of a frame, to either side and at either end.
pub data Overhang { sideways: F64 = 0.0, upright: F64 = 0.0 }

pub fn overhang(tab: BrowserTab, target: Str, frame: BoundingBox) -> Overhang {
  var most = Overhang {}
  for box in tab.bounding_boxes(target) {
    (left, right) = (frame.x - box.x, (box.x + box.width) - (frame.x + frame.width))
    (top, bottom) = (frame.y - box.y, (box.y + box.height) - (frame.y + frame.height))
    most.sideways = max(most.sideways, max(left, right))
    most.upright = max(most.upright, max(top, bottom))
  }

  most
}
