import test_tabs { BrowserTab, css, open_tab, wait }

// Painting is most of what a test costs, so this has few frames.
pub fn open_game(address: Str = "/") -> BrowserTab {
  tab = open_tab(address)
  tab.set_frame_rate(1)
  tab
}

// Starts from this text as the saved journal. Tests write that out, so that they don't follow a
// change to its shape.
pub fn open_saved(journal: Str) -> BrowserTab {
  tab = open_game()
  reload_from(tab, journal)
  tab
}

pub fn reload_from(tab: BrowserTab, journal: Str?) {
  tab.store(:local, "journal", journal)
  tab.reload()
}

// The review of a first game of four dives.
pub fn caught_in_frost() -> BrowserTab {
  tab = open_game("/?night=frost-r")
  stay_for(tab, 4)
  tab
}

// At this size the canvas is 530 pixels high, so one pixel is one unit of the picture.
pub fn open_picture() -> BrowserTab {
  tab = open_game()
  tab.resize(1000, 820)
  tab.set_frame_rate(5)
  tab
}

pub fn wait_for_dive() { wait(1700ms) }

pub fn spell(tab: BrowserTab, letters: Str) {
  for letter in letters.lower_ascii().chars { tab.press("{letter}") }
}

// Carries each of the words into a dive.
pub fn hide_in(tab: BrowserTab, words: Str) {
  for word in words.words() {
    spell(tab, word)
    tab.press("enter")
    wait_for_dive()
  }
}

pub fn text_of(tab: BrowserTab, selector: Str) -> Text { tab.texts(css(selector)).join(" | ") }

pub fn stay_for(tab: BrowserTab, dives: Int) {
  for _ in 0..dives {
    tab.press("enter")
    wait_for_dive()
  }
}

// The first line of what Copy result gives.
pub fn copied_result(tab: BrowserTab, within: Str = "main >") -> Text {
  tab.click(css("{within} .review button", text: "Copy result"))
  (tab.copied() else "").cut('\n').0
}

pub fn pick(tab: BrowserTab, name: Str) {
  tab.click("New night")
  tab.click(css(".choice", showing: name))
}

// Opens the logbook, reads its nights and closes it again.
pub fn nights_in(tab: BrowserTab) -> List<Text> {
  tab.click("Logbook")
  rows = tab.texts(css("tbody tr"))
  tab.click("Close")
  rows
}

pub fn hide_own_word(tab: BrowserTab, word: Str) {
  tab.click("New night")
  tab.type("Or hide your own word", word)
  tab.press("enter")
}

pub fn play_on_from(tab: BrowserTab, dive: Int, within: Str = "main >") {
  tab.click(css("{within} .review [role=tab]:nth-child({dive})"))
  tab.click(css("{within} .review button", text: "Play on from here"))
}
