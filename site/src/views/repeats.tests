// Fingering a repeated phrase the same way.
import test_tabs { BrowserTab, css, role }
import ../helpers {
  add_phrase, attributes, fingers_in, line_in, open_on, open_saved, pick, retype, screen_slurs,
  select_note, text_of,
}
import ../rules/model { repeated_notes }
import ../samples { repeating_passages }

with test_tabs

const run = "C4 D E F G"

// A new passage of these phrases, each with the same printed fingers.
fn open_with(tunes: [Str], a: Str = "12345", b: Str = "12312") -> BrowserTab {
  tab = open_on(tunes[0], a, b)
  for tune in tunes[1..] { add_phrase(tab, tune, a, b) }
  tab
}

fn phrases_in(tab: BrowserTab) -> List<Int> {
  List.filled_by(tab.count(css("section.phrase")), i => i + 1)
}

fn fingers(tab: BrowserTab) -> Text {
  phrases_in(tab).map(phrase => fingers_in(tab, phrase)).join(" ")
}

// What each phrase says beside its heading.
fn sayings(tab: BrowserTab) -> List<Text> {
  phrases_in(tab).map(phrase => text_of(tab, "#phrase-{phrase} > header .likeness"))
}

test "a repeat follows its original, and gets no pin" {
  set_time_limit(120s)
  tab = open_with([run, run])
  expect fingers(tab) == "12345 12345" and sayings(tab) == ["", "Same fingers as phrase 1"]
  pick(tab, 1, "All from B")
  for _ in ["as picked", "reloaded"] {
    expect fingers(tab) == "12312 12312" and sayings(tab) == ["", "Same fingers as phrase 1"]
    expect text_of(tab, ".joins li") == "" and tab.is_visible("No join is suggested.")
    expect text_of(tab, "#phrase-2 [aria-pressed=true]") == "Best fit"
    tab.reload()
  }

  tab.set_printing(true)
  expect tab.texts(css(".sheet .finger")).join("") == "1231212312"
}

test "the map, the keyboard and the counts have the fingers that follow" {
  tab = open_with([run, run])
  pick(tab, 1, "All from B")
  select_note(tab, 9)
  expect tab.is_visible(role(:img, "Finger 1 on F4"))
  expect text_of(tab, ".commentary") == "The thumb passes under 3, by 1 key."
  expect text_of(tab, ".pins [aria-pressed=true]") == "Best fit"
  expect tab.texts(css(".tally b")) == ["0", "0", "2", "0"]

  // The highlight runs between the lines where they share a finger, and then along B's.
  heights = attributes(tab, "#phrase-2 .route", "d").map(path => Text(path.cut_last(' ').1 else ""))
  expect heights == ["23", "23", "23", "46", "46"]
}

test "every repeat follows the first phrase with its keys, however it's timed" {
  tab = open_with([run, "C5 D E F G", "C4/8 D E F | G/2 r", run])
  pick(tab, 1, "All from B")
  expect fingers(tab) == "12312 12345 12312 12312"
  expect sayings(tab) == ["", "", "Same fingers as phrase 1", "Same fingers as phrase 1"]
  tab.click("Edit phrase 1")
  tab.click("Delete phrase")
  expect fingers(tab) == "12345 12345 12345"
  expect sayings(tab) == ["", "", "Same fingers as phrase 2"]
}

test "a repeat follows with implied fingers, and the editions' lines stay" {
  tab = open_with([run, run], a: "1----", b: "1--1-")
  tab.click("Note 4: B’s finger 1")
  expect fingers(tab) == "12312 12312"
  expect tab.texts(css("#phrase-2 .finger.implied")) == ["2", "3", "2"]
  expect tab.texts(css("#phrase-2 .finger:not(.implied)")) == ["1", "1"]
  expect line_in(tab, :a) == "1234512345" and line_in(tab, :b) == "1231212312"
}

test "a repeat's implied fingers may differ from its original's, though they were typed alike" {
  tab = open_on("F4 E D", "--1", "")
  add_phrase(tab, "E4 F G", "3--", "")
  add_phrase(tab, "F4 E D", "--1", "")
  expect fingers(tab) == "321 345 431"
  expect sayings(tab) == ["", "", "Repeats phrase 1, but 2 fingers differ"]
}

test "a pin in a repeat comes first, and its free notes still follow" {
  tab = open_with(["C4 D E r G", "C4 D E r G"], a: "1235", b: "2341")
  pick(tab, 1, "All from B")
  tab.click("Note 8: A’s finger 5")
  expect fingers(tab) == "2341 2345"
  expect sayings(tab) == ["", "Repeats phrase 1, but 1 finger differs"]
}

test "her own finger isn't copied to a repeat" {
  tab = open_with(["C4 D E r G", "C4 D E r G"], a: "1235", b: "2345")
  pick(tab, 1, "All from B")
  select_note(tab, 4)
  tab.click("Own finger 3")
  expect fingers(tab) == "2343 2345"
  expect sayings(tab) == ["", "Repeats phrase 1, but 1 finger differs"]
}

test "a repeat may be spelled differently, and stops following once a key is changed" {
  tab = open_with(["D4 E F# G A", "D4 E Gb G A"])
  pick(tab, 1, "All from B")
  expect fingers(tab) == "12312 12312" and sayings(tab) == ["", "Same fingers as phrase 1"]
  retype(tab, 2, "D5 E Gb G A")
  expect fingers(tab) == "12312 12345" and sayings(tab) == ["", ""]
}

test "picking in a repeat leaves its original, and the repeat says how many fingers differ" {
  tab = open_with([run, run])
  pick(tab, 2, "All from B")
  expect fingers(tab) == "12345 12312"
  expect sayings(tab) == ["", "Repeats phrase 1, but 2 fingers differ"]
  tab.click("Undo")
  expect fingers(tab) == "12345 12345" and sayings(tab) == ["", "Same fingers as phrase 1"]
}

test "the same fingers are the same, whichever edition they come from" {
  tab = open_with([run])
  add_phrase(tab, run, "12312", "12345")
  pick(tab, 2, "All from B")
  expect fingers(tab) == "12345 12345" and sayings(tab) == ["", "Same fingers as phrase 1"]
}

test "the sheet doesn't print what a repeat says" {
  set_time_limit(120s)
  tab = open_with([run, run])
  expect tab.is_visible("Same fingers as phrase 1")
  tab.set_printing(true)
  expect tab.screen().contains("Finger colours") and not tab.screen().contains("phrase 1")
}

test "a blocked run in a repeat is explained, and mended, where its followed fingers break" {
  (pin, played, detail, at) = each(
    ("Note 2: A’s finger 5", "453 453", "At note 6, E4: Fingers 5 and 3 can’t cross.", 6),
    ("Note 2: B’s finger 2", "423 423", "At note 5, D4: Fingers 4 and 2 can’t cross.", 5),
  )
  tab = open_with(["C4 D E", "C4 D E"], a: "453", b: "423")
  tab.click(pin)
  pick(tab, 2, "Not playable yet")
  expect fingers(tab) == played and text_of(tab, ".detail") == detail
  tab.click("Lift before note {at}")
  expect fingers(tab) == played and tab.count(css("#phrase-2 .wash")) == 0
}

test "a repeat keeps its own lifts, and takes none from its original" {
  tab = open_with([run, run])
  for note in [3, 9] {
    select_note(tab, note)
    tab.click("Lift the hand before this note")
  }

  pick(tab, 1, "All from B")
  expect fingers(tab) == "12312 12312" and screen_slurs(tab) == [(1, 2), (3, 5), (6, 8), (9, 10)]
}

test "in any passage, a repeat's words fit the fingers that are shown, and the pins are hers" {
  set_time_limit(120s)
  passage = repeating_passages(u64(each(1..=8)))[0]
  tab = open_saved(passage)
  (shown, pairs) = (fingers(tab).replace(" ", ""), repeated_notes(passage))
  for index, saying in sayings(tab) {
    here = pairs.filter(((_, repeat)) => passage.phrase_of(repeat) == index)
    differing = here.count(((original, repeat)) => shown[original] != shown[repeat])
    number = here.first().map(((original, _)) => passage.phrase_of(original) + 1)
    expect saying == match (number, differing) {
      (none, _) => ""
      (some(it), 0) => "Same fingers as phrase {it}"
      (some(it), 1) => "Repeats phrase {it}, but 1 finger differs"
      (some(it), _) => "Repeats phrase {it}, but {differing} fingers differ"
    }

    expect tab.count(css("#phrase-{index + 1} .station[aria-pressed=true]"))
      == passage.phrases[index].notes.count(note => note.pin != :free)
  }

  tab.set_printing(true)
  expect tab.texts(css(".sheet .finger")).join("") == shown
}
