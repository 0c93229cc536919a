import test_tabs { BrowserTab, css, open_tab }

pub fn open_game() -> BrowserTab { open_tab("/") }

pub fn spell(tab: BrowserTab, letters: Str) {
  for letter in letters.chars { tab.press("{letter}") }
}

// Carries each of the words into a dive.
pub fn hide_in(tab: BrowserTab, words: Str) {
  for word in words.words() {
    spell(tab, word)
    tab.press("enter")
  }
}

pub fn text_of(tab: BrowserTab, selector: Str) -> Text { tab.texts(css(selector)).join(" | ") }
