// Working from the few fingers that an edition prints.
import test_tabs { BrowserTab, css, open_tab }
import ../helpers {
  add_phrase, all_fingers, attributes, choose, fingers_in, line_in, open_on, open_saved,
  open_stored, pick, printed_lines, retype, screen_lines, select_note, text_of, type_phrase,
}
import ../samples { sparse_passage }

with test_tabs

// The notes whose finger is drawn above the staff as printed, counted from 1.
fn printed_on(tab: BrowserTab, lines: [Text]) -> List<Int> {
  fingers = lines.flat_map(line => {
    attributes(tab, "{line} .head", "cx").map(x => "{line} .finger[x='{x}']")
  })

  List
    .filled_by(fingers.size, at => at + 1)
    .filter(note => tab.count(css("{fingers[note - 1]}:not(.implied)")) == 1)
}

fn set_hand(tab: BrowserTab, label: Str) {
  tab.click("Pupil’s hand")
  tab.click(label)
  tab.click("Findings")
}

test "the fingers between the printed ones follow the pupil's reach, and aren't saved" {
  tab = open_on("C4 E G C5 B A G", "1--5---", "1--5---")
  expect fingers_in(tab, 1) == "1235432"
  expect text_of(tab, ".verdict") == "Every step is within Hei Tung’s reach."
  expect printed_on(tab, screen_lines(tab)) == [1, 4]
    and printed_on(tab, printed_lines(tab)) == [1, 4]
  expect text_of(tab, ".station:not(.implied)") == "1 / 5"
    and tab.count(css(".station:has(.gaps)")) == 5
  tab.reload()
  tab.click("Edit phrase 1")
  expect tab.value("Fingers in A") == "1 - - 5 - - -"
    and tab.value("Fingers in B") == "1 - - 5 - - -"
  tab.click("Cancel")
  set_hand(tab, "Age 5–6")
  expect fingers_in(tab, 1) == "1355432" and text_of(tab, ".blocked-note") == "3 / 4"
  expect tab.is_visible("Some of these fingers are implied, not printed.")
  tab.click("Undo")
  expect fingers_in(tab, 1) == "1235432"
}

test "each edition has its own line, and picking one pins its implied fingers too" {
  tab = open_on("C4 D E F G A B C", "1--1----", "1---1---")
  expect line_in(tab, :a) == "12312345" and line_in(tab, :b) == "12341234"
  for note in [1, 5] {
    select_note(tab, note)
    tab.click("B: 1")
  }

  expect text_of(tab, ".phrase button[aria-pressed=true]") == ""
  pick(tab, 1, "All from B")
  expect text_of(tab, ".phrase button[aria-pressed=true]") == "All from B"
  expect tab.count(css(".station[aria-pressed=true]")) == 8 and fingers_in(tab, 1) == "12341234"
  select_note(tab, 4)
  expect text_of(tab, ".commentary")
    == "3 to 4 lies under the hand. This finger is implied, not printed."
  expect text_of(tab, ".pins .implied") == "B: 4"
  select_note(tab, 5)
  expect text_of(tab, ".commentary") == "The thumb passes under 4, by 1 key."
}

test "one edition is enough, and a phrase with no finger at all is refused" {
  tab = open_on("C3 D E F G A B C", "5----3--", "")
  set_hand(tab, "Left")
  tab.press_in(css("#phrase-1 .revise"), "b")
  expect fingers_in(tab, 1) == "54321321" and line_in(tab, :b) == "--------"
  expect tab.count(css(".station[aria-pressed=true]")) == 0
  tab.click("Edit phrase 1")
  tab.type("Fingers in A", each("", "--------"))
  tab.click("Save phrase")
  expect text_of(tab, ".problem") == "Give at least one finger in one edition."
}

test "the hand stays where the phrase before left it, until that's deleted" {
  tab = open_on("E4 F G", "3--", "")
  add_phrase(tab, "F4 E D", "--1", "")
  expect fingers_in(tab, 1) == "345" and fingers_in(tab, 2) == "431"
  tab.click("Edit phrase 1")
  tab.click("Delete phrase")
  expect fingers_in(tab, 1) == "321"
}

test "a pin follows its implied finger through a lift, and her own finger changes none" {
  tab = open_on("C4 D E F G C5", "1----5", "")
  set_hand(tab, "Age 5–6")
  expect fingers_in(tab, 1) == "123125"
  tab.click("Note 4: A’s finger 1")
  select_note(tab, 6)
  tab.click("Lift the hand before this note")
  expect fingers_in(tab, 1) == "123455"
  expect tab.name_of(css(".station[aria-pressed=true]")) == "Note 4: A’s finger 4"
  select_note(tab, 2)
  tab.click("Own finger 3")
  expect line_in(tab, :a) == "123455"
}

test "her own finger stays on a note with no printed finger, when one is added before it" {
  tab = open_on("C4 D E F G", "1----", "")
  select_note(tab, 4)
  tab.click("Own finger 1")
  retype(tab, 1, "B3 C D E F G", a: "21----")
  expect line_in(tab, :a) == "212345" and tab.count(css(".toast")) == 0
  expect tab.name_of(css(".station.from-own")) == "Note 5: your own finger 1"
}

test "the Minuet is fingered as before from the few fingers that a book would print" {
  tab = open_tab("/")
  before =
    (line_in(tab, :a), line_in(tab, :b), text_of(tab, ".tally tbody tr"), text_of(tab, ".joins li"))
  tab.click("Edit phrase 1")
  tab.type("Fingers in A", "51--- --- 31--- -1-")
  tab.type("Fingers in B", "41--1 31- 531-- -1-")
  tab.click("Save phrase")
  expect (
    line_in(tab, :a),
    line_in(tab, :b),
    text_of(tab, ".tally tbody tr"),
    text_of(tab, ".joins li"),
  ) == before
  expect text_of(tab, ".joins li") == "A → B Note 9, E5, smoothly"
  expect fingers_in(tab, 1) == "5123451153123411" and fingers_in(tab, 2) == "4543234321212312"
  expect printed_on(tab, screen_lines(tab)).filter(note => note <= 16) == [1, 2, 7, 9, 10, 11, 15]

  // Only B prints the finger that they share on note 7.
  shared = `[aria-label="Note 7: the shared finger 1"]`
  expect tab.attribute(css(shared), "aria-description") == "Implied in A, not printed"
  expect tab.count(css("{shared} .half-a")) == 1 and tab.count(css("{shared} .half-b")) == 0
}

// The release before implied fingers saved this, for C4 D E with 1-3 and 234.
const saved_earlier = `{"sheets":[{"title":"","pupil":"","name_of_a":"","name_of_b":"",`
  + `"hand":{"side":"right","reach":{"spans":[6,7,9,12,4,6,8,3,6,3,4,3,2]}},"phrases":[{"notes":[`
  + `{"pitch":{"letter":"c","accidental":"natural","octave":4},"a":1,"b":2,"pin":{"edition":"a"},`
  + `"is_connected":false},`
  + `{"pitch":{"letter":"d","accidental":"natural","octave":4},"b":3,"pin":"free",`
  + `"is_connected":true},`
  + `{"pitch":{"letter":"e","accidental":"natural","octave":4},"a":3,"b":4,"pin":{"edition":"a"},`
  + `"is_connected":true}],"rhythm":[{"note":{"value":"crotchet","is_dotted":false}},`
  + `{"note":{"value":"crotchet","is_dotted":false}},`
  + `{"note":{"value":"crotchet","is_dotted":false}}]}]}],"open":0}`

test "a passage that was saved earlier opens with just its pins, and its blank is implied" {
  tab = open_stored(saved_earlier)
  expect line_in(tab, :a) == "123" and fingers_in(tab, 1) == "123"
  expect text_of(tab, ".station[aria-pressed=true]") == "1 / 3"
  expect tab.name_of(css(".station.implied")) == "Note 2: A’s finger 2"
  expect text_of(tab, ".phrase button[aria-pressed=true]") == ""
  tab.click("Edit phrase 1")
  tab.click("Save phrase")
  expect tab.stored(:local, "notebook") == saved_earlier
}

test "a blocked run speaks of implied fingers just if either edition has one there" {
  (b, is_said) = each(("15-", false), ("1-5", true), ("-55", true), ("", false))
  tab = open_on("C4 C5 C", "15-", b)
  expect text_of(tab, ".blocked-note") == "1 / 2"
  expect tab.is_visible("Some of these fingers are implied, not printed.") == is_said
}

test "the legend and the sheet's key explain an implied finger" {
  tab = open_on("C4 D", "1-", "")
  expect tab.is_visible("An implied finger above the staff. It’s a guess.")
  tab.set_printing(true)
  expect text_of(tab, ".sheet footer .implied-key")
    .ends_with("is implied, not printed in an edition.")
  expect tab.count(css(".sheet footer .dots")) == 1
}

test "only her own fingers and those that were typed are drawn as printed" {
  set_time_limit(120s)
  passage = sparse_passage(u64(each(1..=6)))
  tab = open_saved(passage)
  fingers = all_fingers(tab)
  var expected = List<Int>()
  for at, note in passage.phrases.flat_map(tune => tune.notes) {
    if note.pin is :own(_) or note.a == fingers[at] or note.b == fingers[at] {
      expected.push(at + 1)
    }

    for (letter, typed) in [("A", note.a), ("B", note.b)] {
      station = `[aria-label^="Note ` + "{at + 1}: {letter}’s" + `"]`
      expect tab.count(css("{station}:has(.half-a):has(.half-b)"))
        == if typed is none { tab.count(css(station)) } else { 0 }
    }
  }

  expect printed_on(tab, screen_lines(tab)) == expected
  expect printed_on(tab, printed_lines(tab)) == expected
  expect tab.count(css(".sheet .line .dots")) == fingers.size - expected.size
  expect tab.count(css(".system .dots")) == fingers.size - expected.size
}

fn previewed(tab: BrowserTab, edition: Str) -> Text {
  tab.texts(css(".preview .from-{edition} text"))[1..].join("")
}

test "the preview implies an edition's fingers once they're all typed, whatever the other has" {
  tab = open_tab("/")
  choose(tab, "New passage")
  tab.click("Add a phrase")
  type_phrase(tab, "C4 E G C5 B A G", "1--5", "")
  expect previewed(tab, "a") == "1––5???" and previewed(tab, "b") == "–––––––"
  (b, shown) = each(("", "–––––––"), ("2-", "2–?????"), ("x", "???????"))
  type_phrase(tab, "C4 E G C5 B A G", "1--5---", b)
  expect previewed(tab, "a") == "1235432" and previewed(tab, "b") == shown
  expect tab.texts(css(".preview .implied")).join("") == "23432"
  expect tab.count(css(".preview .dots")) == 5
}

test "the preview has the fingers that saving gives, with the phrase before and the lifts" {
  tab = open_on("C4 D E F G C5", "1----5", "")
  set_hand(tab, "Age 5–6")
  select_note(tab, 6)
  tab.click("Lift the hand before this note")
  tab.click("Edit phrase 1")
  expect previewed(tab, "a") == "123455"
  tab.click("Cancel")
  tab.click("Add a phrase")
  type_phrase(tab, "B4 A G", "--1", "--1")
  expect previewed(tab, "a") == "431" and previewed(tab, "b") == "321"
  tab.click("Save phrase")
  expect line_in(tab, :a) == "123455431" and line_in(tab, :b) == "------321"
}
