// What the page tests share.
import test_tabs { BrowserTab, css, open_tab }

// A phrase's combined fingers, as one string of digits.
pub fn fingers_in(tab: BrowserTab, phrase: Int) -> Text {
  tab.texts(css("#phrase-{phrase} .finger")).join("")
}

pub fn select_note(tab: BrowserTab, note: Int) { tab.fire_event(css("#note-{note}"), "click") }

pub fn pick(tab: BrowserTab, phrase: Int, label: Str) {
  tab.click(css("#phrase-{phrase} button", text: label))
}

pub fn text_of(tab: BrowserTab, selector: Str) -> Text { tab.texts(css(selector)).join(" / ") }

pub fn choose(tab: BrowserTab, item: Str) {
  tab.click("Passages")
  tab.click(item)
}

pub fn type_phrase(tab: BrowserTab, notes: Str, a: Str, b: Str) {
  tab.type("Notes", notes)
  tab.type("Fingers in A", a)
  tab.type("Fingers in B", b)
}

// A tab with a new passage of this one phrase, for the right hand of a child of 7 to 9.
pub fn open_on(notes: Str, a: Str, b: Str) -> BrowserTab {
  tab = open_tab("/")
  choose(tab, "New passage")
  tab.click("Add a phrase")
  type_phrase(tab, notes, a, b)
  tab.click("Save phrase")
  tab
}
