// What the page tests share.
import test_tabs { BrowserTab, css }

// A phrase's combined fingers, as one string of digits.
pub fn fingers_in(tab: BrowserTab, phrase: Int) -> Text {
  tab.texts(css("#phrase-{phrase} .finger")).join("")
}
