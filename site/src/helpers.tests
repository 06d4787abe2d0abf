// What the page tests share.
import json
import random
import test_tabs { BrowserTab, css, open_blank_tab, open_tab }
import ./lesson/examples
import ./lesson/notebook { Notebook }
import ./lesson/passage { Passage }
import ./lesson/phrase { Phrase }
import ./music/rhythm { Length, Symbol, Value }
import ./rules/hand { Finger }
import ./rules/tracks { Edition }
import ./samples { as_written, passages }

// A phrase's combined fingers, as one string of digits.
pub fn fingers_in(tab: BrowserTab, phrase: Int) -> Text {
  tab.texts(css("#phrase-{phrase} .finger")).join("")
}

// An edition's fingers on the map, with a dash for a note where it has none.
pub fn line_in(tab: BrowserTab, edition: Edition) -> Text {
  var line = ""
  for note in 1..=tab.count(css(".column")) {
    owned = `[aria-label^="Note ` + "{note}: {edition.letter}’s" + `"]`
    shared = `[aria-label^="Note ` + "{note}: the shared" + `"]`
    line.add(tab.texts(css("{owned}, {shared}")).first() else "-")
  }

  line
}

pub fn select_note(tab: BrowserTab, note: Int) { tab.fire_event(css("#note-{note}"), "click") }

pub fn pick(tab: BrowserTab, phrase: Int, label: Str) {
  tab.click(css("#phrase-{phrase} button", text: label))
}

pub fn text_of(tab: BrowserTab, selector: Str) -> Text { tab.texts(css(selector)).join(" / ") }

pub fn choose(tab: BrowserTab, item: Str) {
  tab.click("Passages")
  tab.click(item)
}

pub fn type_phrase(tab: BrowserTab, notes: Str, a: Str, b: Str) {
  tab.type("Notes", notes)
  tab.type("Fingers in A", a)
  tab.type("Fingers in B", b)
}

pub fn add_phrase(tab: BrowserTab, notes: Str, a: Str, b: Str) {
  tab.click("Add a phrase")
  type_phrase(tab, notes, a, b)
  tab.click("Save phrase")
}

// Edits a phrase's notes, and A's fingers too if they're given, and saves it.
pub fn retype(tab: BrowserTab, phrase: Int, notes: Str, a: Str = "") {
  tab.click("Edit phrase {phrase}")
  tab.type("Notes", notes)
  if not a.is_empty() { tab.type("Fingers in A", a) }
  tab.click("Save phrase")
}

// A tab with a new passage of this one phrase, for the right hand of a child of 7 to 9.
pub fn open_on(notes: Str, a: Str, b: Str) -> BrowserTab {
  tab = open_tab("/")
  choose(tab, "New passage")
  add_phrase(tab, notes, a, b)
  tab
}

// A tab on a passage of several lines, with bars and rests, and some silences longer than a line.
pub fn open_drawn(seed: u64) -> (BrowserTab, Passage) {
  var dice = random.new(seed), phrases = List<Phrase>()
  drawn = passages(seed)
  for (_, notes) in drawn[..5] {
    var rhythm = List<Symbol>()
    for _ in notes {
      rests = if dice.below(60) == 0 { 30 } else { dice.below(5) / 4 }
      rhythm.grow_by(rests, :rest(Length {}))
      rhythm.push(:note(Length { value: Value.all[dice.below(5)] }))
      if dice.below(4) == 0 { rhythm.push(:bar) }
    }

    phrases.push(Phrase { notes: notes.map(as_written), rhythm })
  }

  passage = Passage { hand: drawn[0].0, phrases }
  (open_saved(passage), passage)
}

// A tab in a browser that has just this passage.
pub fn open_saved(passage: Passage) -> BrowserTab {
  open_stored(json.encode(Notebook { passages: [passage] }))
}

// A tab in a browser that has saved this text.
pub fn open_stored(text: Str) -> BrowserTab {
  tab = open_blank_tab()
  tab.store(:local, "notebook", text)
  tab.visit("/")
  tab
}

pub fn saved_text(tab: BrowserTab) -> Text {
  tab.stored(:local, "notebook") else panic("nothing was saved")
}

// A browser that has saved nothing yet has the examples.
pub fn notebook_in(tab: BrowserTab) -> Notebook {
  text = tab.stored(:local, "notebook") else return Notebook { passages: examples.all() }
  json.decode_saved<Notebook>(text)
}

// The combined fingers that the screen shows for the whole passage.
pub fn all_fingers(tab: BrowserTab) -> List<Finger> {
  tab.texts(css(".phrase .finger")).filter_map(text => Finger.of(try text.to_int()))
}

// These select each line of music, in order.
pub fn printed_lines(tab: BrowserTab) -> List<Text> { each_of(tab, ".sheet .line") }

pub fn screen_lines(tab: BrowserTab) -> List<Text> {
  phrases = List.filled_by(tab.count(css("section.phrase")), i => "#phrase-{i + 1}")
  phrases.flat_map(phrase => each_of(tab, "{phrase} .system"))
}

fn each_of(tab: BrowserTab, selector: Str) -> List<Text> {
  List.filled_by(tab.count(css(selector)), i => "{selector}:nth-of-type({i + 1})")
}

// Each slur's first and last notes, counted from 1. One that's split between lines is listed once.
pub fn printed_slurs(tab: BrowserTab) -> List<(Int, Int)> { slurs_on(tab, printed_lines(tab)) }
pub fn screen_slurs(tab: BrowserTab) -> List<(Int, Int)> { slurs_on(tab, screen_lines(tab)) }

fn slurs_on(tab: BrowserTab, lines: [Text]) -> List<(Int, Int)> {
  var slurs = List<(Int, Int)>(), before = 0, unfinished: Int? = none
  for line in lines {
    heads = attributes(tab, "{line} .head", "cx")
    for path in attributes(tab, "{line} .slur", "d") {
      // The path is "Mleft yC… … … … right yC…". An end that's at no note is at the line's edge.
      words = path.replace("M", "").words().list()
      (left, right) = (heads.find(words[0]), heads.find(words[5]))
      if (left is none) != (unfinished is not none) { panic("a slur has a loose end in {line}") }
      first = unfinished.take() else (before + (left else 0) + 1)
      if right is some(last) { slurs.push((first, before + last + 1)) } else { unfinished = first }
    }

    before += heads.size
  }

  if unfinished is not none { panic("a slur runs off the last line") }
  slurs
}

pub fn attributes(tab: BrowserTab, selector: Str, name: Str) -> List<Text> {
  each_of(tab, selector).filter_map(element => tab.attribute(css(element), name))
}
