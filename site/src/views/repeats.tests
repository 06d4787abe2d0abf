// Fingering a repeated phrase the same way.
import test_tabs { BrowserTab, css }
import ../helpers { fingers_in, open_on, pick, text_of, type_phrase }

with test_tabs

const run = "C4 D E F G"

// A new passage of these phrases, each with the same printed fingers.
fn open_with(tunes: [Str], a: Str = "12345", b: Str = "12312") -> BrowserTab {
  tab = open_on(tunes[0], a, b)
  for tune in tunes[1..] {
    tab.click("Add a phrase")
    type_phrase(tab, tune, a, b)
    tab.click("Save phrase")
  }

  tab
}

fn phrases_in(tab: BrowserTab) -> List<Int> {
  List.filled_by(tab.count(css("section.phrase")), i => i + 1)
}

fn fingers(tab: BrowserTab) -> Text {
  phrases_in(tab).map(phrase => fingers_in(tab, phrase)).join(" ")
}

// What each phrase says beside its heading.
fn sayings(tab: BrowserTab) -> List<Text> {
  phrases_in(tab).map(phrase => text_of(tab, "#phrase-{phrase} > header .likeness"))
}

test "picking in a repeat leaves its original, and the repeat says how many fingers differ" {
  tab = open_with([run, run])
  pick(tab, 2, "All from B")
  expect fingers(tab) == "12345 12312"
  expect sayings(tab) == ["", "Repeats phrase 1, but 2 fingers differ"]
  tab.click("Undo")
  expect fingers(tab) == "12345 12345" and sayings(tab) == ["", "Same fingers as phrase 1"]
}

test "the same fingers are the same, whichever edition they come from" {
  tab = open_with([run])
  tab.click("Add a phrase")
  type_phrase(tab, run, "12312", "12345")
  tab.click("Save phrase")
  pick(tab, 2, "All from B")
  expect fingers(tab) == "12345 12345" and sayings(tab) == ["", "Same fingers as phrase 1"]
}

test "the sheet doesn't print what a repeat says" {
  tab = open_with([run, run])
  expect tab.is_visible("Same fingers as phrase 1")
  tab.set_printing(true)
  expect tab.screen().contains("Finger colours") and not tab.screen().contains("phrase 1")
}
