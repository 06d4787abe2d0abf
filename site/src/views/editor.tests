import test_tabs { BrowserTab, css, open_tab }
import ../helpers {
  add_phrase, choose, fingers_in, line_in, open_on, open_stored, pick, retype, saved_text,
  select_note, text_of, type_phrase,
}

with test_tabs

test "a phrase is previewed as it's typed, and carries on from the last note" {
  tab = open_tab("/")
  tab.click("Add a phrase")
  type_phrase(tab, "b c# d", "1 2 3", "2 -")
  expect text_of(tab, ".preview .from-a text") == "A / 1 / 2 / 3"
  expect text_of(tab, ".preview .from-b text") == "B / 2 / – / ?"
  expect tab.count(css(".problem")) == 0
  tab.click("Save phrase")
  expect text_of(tab, ".problem") == "That’s 2 fingers for 3 notes."
  tab.type("Fingers in B", "2--")
  tab.click("Save phrase")
  expect line_in(tab, :b).ends_with("234")
  expect text_of(tab, "#phrase-3 .note-name") == "B4 / C♯5 / D5"
  expect fingers_in(tab, 3) == "123" and text_of(tab, ".dock h2") == "B4 note 33 of 35"
}

test "a new phrase carries on in the octave of the one before, but starts in crotchets" {
  tab = open_on("G4/8 A B", "123", "")
  add_phrase(tab, "C D", "45", "")
  expect text_of(tab, "#phrase-2 .note-name") == "C5 / D5"
  expect tab.count(css("#phrase-1 .beam")) == 1 and tab.count(css("#phrase-2 .beam")) == 0
  tab.click("Edit phrase 2")
  expect tab.value("Notes") == "C5 D"
}

test "a left hand's first note is below middle C, if it has no octave" {
  tab = open_tab("/")
  tab.click("Pupil’s hand")
  tab.click("Left")
  choose(tab, "New passage")
  add_phrase(tab, "C D", "54", "43")
  expect text_of(tab, ".note-name") == "C3 / D3"
}

test "two connected phrases from different editions may have no join" {
  tab = open_tab("/")
  tab.click("Add a phrase")
  type_phrase(tab, "B C", "45", "34")
  tab.click("Connected to the phrase before, with no lift")
  tab.click("Save phrase")
  pick(tab, 2, "All from A")
  pick(tab, 3, "All from B")
  expect text_of(tab, ".cause")
    == "Your pins on notes 32 and 33 leave no playable join between them."
  expect text_of(tab, ".blocked-note") == "32 / 33"
}

test "an edit keeps a pin on its note" {
  tab = open_tab("/")
  tab.click("Note 27: A’s finger 1")
  tab.click("Edit phrase 2")
  expect tab.value("Fingers in A") == "3 4 3 2 1 | 4 5 4 3 2 | 1 2 3 4 2 | 3 |"
  type_phrase(tab, "F#4 G", "12", "21")
  tab.press("enter")
  expect fingers_in(tab, 2) == "12" and tab.count(css(".phrase")) == 2
}

test "correcting an octave keeps the teacher's own fingers" {
  tab = open_tab("/")
  add_phrase(tab, "D4 E F G", "1234", "1234")
  for (note, finger) in [(35, 4), (36, 5)] {
    select_note(tab, note)
    tab.click("Own finger {finger}")
  }

  retype(tab, 3, "D5 E F G")
  expect text_of(tab, "#phrase-3 .note-name") == "D5 / E5 / F5 / G5"
  expect fingers_in(tab, 3) == "1245" and tab.count(css(".toast")) == 0
}

test "Edit shows the octaves that she typed, so correcting one note moves no other" {
  tab = open_on("C4 D4 E4 G4 C5 B4 A4", "1------", "")
  tab.reload()
  tab.click("Edit phrase 1")
  expect tab.value("Notes") == "C4 D4 E4 G4 C5 B4 A4"
  tab.type("Notes", tab.value("Notes").replace("G", "F"))
  tab.click("Save phrase")
  expect text_of(tab, ".note-name") == "C4 / D4 / E4 / F4 / C5 / B4 / A4"
}

test "Edit shows the lengths that she typed, and a note with none follows the one before" {
  tab = open_on("C4/8 D/8 E/8 F", "1234", "")
  tab.click("Edit phrase 1")
  expect tab.value("Notes") == "C4/8 D/8 E/8 F"
  tab.type("Notes", tab.value("Notes").replace("C4/8", "C5/4"))
  tab.click("Save phrase")
  expect text_of(tab, ".note-name") == "C5 / D5 / E5 / F5"

  // The three quavers share a beam, which begins at the second note.
  (stems, beams) =
    (tab.bounding_boxes(css(".system .stem")), tab.bounding_boxes(css(".system .beam")))
  expect beams.size == 1
  expect stems.map(stem => stem.x > beams[0].x - 2.0 and stem.x < beams[0].x + beams[0].width + 2.0)
    == [false, true, true, true]
}

test "an edit that loses pins says so, and Undo brings them back" {
  tab = open_tab("/")
  tab.click("Note 27: A’s finger 1")
  tab.click("Note 21: A’s finger 1")
  tab.click("Edit phrase 2")
  type_phrase(tab, "A4", "1", "2")
  tab.click("Save phrase")
  expect tab.is_visible("Your pin or lift on F♯4 couldn’t be kept. Undo takes the edit back.")
  tab.click("Undo")
  expect tab.texts(css(".station[aria-pressed=true]")) == ["1", "1"]
  tab.click("Edit phrase 2")
  type_phrase(tab, "E4", "5", "5")
  tab.click("Save phrase")
  expect tab.is_visible("Your pins or lifts on 2 notes couldn’t be kept. Undo takes the edit back.")
}

const lift = "Lift the hand before this note"

// What the panel under the score shows for each note, as in "- 5 ^- ^4": her own finger or else a
// dash, after a ^ if the hand lifts before it.
fn choices_in(tab: BrowserTab) -> Text {
  var shown = List<Text>()
  for note in 1..=tab.count(css(".column")) {
    select_note(tab, note)
    pin = text_of(tab, ".pins [aria-pressed=true]").replace("Best fit", "-")
    shown.push(if note > 1 and tab.is_checked(lift) { "^{pin}" } else { pin })
  }

  shown.join(" ")
}

test "her finger and her lift stay on their note when the same pitch is put in before it" {
  length = each("/2", "")
  tab = open_on("C4 D E | G{length} E |", "1-- --", "")
  select_note(tab, 4)
  tab.click("Own finger 5")
  tab.click(lift)
  retype(tab, 1, "C4 D E G | G{length} E |", a: "1--- --")
  expect choices_in(tab) == "- - - - ^5 -" and tab.count(css(".toast")) == 0
}

test "her finger is lost with its note, and doesn't pass to the same pitch beside it" {
  (before, after, a, undone) = each(
    ("C4 D E G | G/2 E |", "C4 D E | G/2 E |", "1----", "- - - 4 - -"),
    // Nothing tells these two apart, so the later is taken to be gone.
    ("C4 E G G E", "C4 E G E", "1---", "- - - 4 -"),
  )
  tab = open_on(before, "{a}-", "")
  select_note(tab, 4)
  tab.click("Own finger 4")
  retype(tab, 1, after, a: a)
  expect tab.is_visible("Your pin or lift on G4 couldn’t be kept. Undo takes the edit back.")
  expect choices_in(tab).replace(" ", "") == "-".repeat(a.size)
  tab.click("Undo")
  expect choices_in(tab) == undone
  tab.click("Edit phrase 1")
  expect tab.value("Notes") == before
}

test "her lift is still there after a rest has come and gone" {
  tab = open_on("C4 D E", "453", "423")
  tab.click("Lift before note 3")
  retype(tab, 1, "C4 D r E")
  expect tab.count(css(".toast")) == 0
  tab.reload()
  retype(tab, 1, "C4 D E")
  expect choices_in(tab) == "- - ^-" and tab.count(css(".blocked-note, .toast")) == 0
}

test "a lift that only a rest gave goes with the rest, with no message" {
  tab = open_on("C4 D r E F G", "12345", "")
  expect choices_in(tab) == "- - ^- - -"
  retype(tab, 1, "C4 D E F G")
  expect choices_in(tab) == "- - - - -" and tab.count(css(".toast")) == 0
}

test "her connection across a rest outlasts a correction, and goes with the rest" {
  tab = open_on("C4 D r E F", "1234", "")
  select_note(tab, 3)
  tab.click(lift)
  retype(tab, 1, "C5 D r E F")
  expect choices_in(tab) == "- - - -"
  retype(tab, 1, "C5 D E F")
  retype(tab, 1, "C5 D r E F")
  expect choices_in(tab) == "- - ^- -" and tab.count(css(".toast")) == 0
}

test "her connection across a rest is reported lost when its note goes" {
  tab = open_on("C4 D r E F", "1234", "")
  select_note(tab, 3)
  tab.click(lift)
  retype(tab, 1, "C4 D r F", a: "124")
  expect tab.is_visible("Your pin or lift on E4 couldn’t be kept. Undo takes the edit back.")
  expect choices_in(tab) == "- - ^-"
}

test "a connected phrase stays connected to whatever comes to be before it" {
  tab = open_on("C4 D E", "123", "")
  add_phrase(tab, "F4 G", "45", "")
  tab.click("Add a phrase")
  type_phrase(tab, "C4 D", "12", "")
  tab.click("Connected to the phrase before, with no lift")
  tab.click("Save phrase")
  tab.click("Edit phrase 2")
  tab.click("Delete phrase")
  expect choices_in(tab) == "- - - - -"
  select_note(tab, 4)
  expect text_of(tab, ".commentary") == "3 to 1 lies under the hand."
  retype(tab, 1, "C4 D E r")
  expect choices_in(tab) == "- - - - -"
}

test "a copy for another pupil keeps the typed octaves, and her lift behind a rest" {
  tab = open_on("C4 D E F", "1234", "2345")
  tab.click("Note 2: B’s finger 3")
  select_note(tab, 3)
  tab.click(lift)
  select_note(tab, 4)
  tab.click("Own finger 1")
  retype(tab, 1, "C4 D4 r E F")
  expect choices_in(tab) == "- B: 3 ^- 1"
  choose(tab, "Copy for another pupil")
  tab.click("Edit phrase 1")
  expect tab.value("Notes") == "C4 D4 r E F"
  tab.type("Notes", "C4 D4 E F")
  tab.click("Save phrase")
  expect choices_in(tab) == "- - ^- -" and fingers_in(tab, 1) == "1234"
}

// An earlier release saved this, for "| C4 D4/4 r E" with her own lift before the E.
const saved_earlier = `{"title":"","pupil":"Hei Tung","name_of_a":"","name_of_b":"",`
  + `"hand":{"side":"right","reach":{"spans":[6,7,9,12,4,6,8,3,6,3,4,3,2]}},"phrases":[{"notes":[`
  + `{"pitch":{"letter":"c","accidental":"natural","octave":4},"a":1,"pin":"free",`
  + `"is_connected":false},`
  + `{"pitch":{"letter":"d","accidental":"natural","octave":4},"a":2,"pin":"free"},`
  + `{"pitch":{"letter":"e","accidental":"natural","octave":4},"a":3,"pin":"free",`
  + `"is_connected":false,"has_hidden_lift":true}],`
  + `"rhythm":["bar",{"note":{"value":"crotchet","is_dotted":false}},`
  + `{"note":{"value":"crotchet","is_dotted":false}},`
  + `{"rest":{"value":"crotchet","is_dotted":false}},`
  + `{"note":{"value":"crotchet","is_dotted":false}}],"restated":[{"length":2},{"octave":2}]}]}`

test "what was typed, and her lift behind a rest, are saved as an earlier release saved them" {
  tab = open_on("| C4 D4/4 E", "123", "")
  select_note(tab, 3)
  tab.click(lift)
  retype(tab, 1, "| C4 D4/4 r E")
  saved = saved_text(tab)
  expect saved.starts_with(`{"sheets":[`) and saved.ends_with(saved_earlier + `],"open":3}`)
}

test "what was typed, and her lift behind a rest, are read from an earlier release" {
  tab = open_stored(`{"sheets":[` + saved_earlier + `],"open":0}`)
  tab.click("Edit phrase 1")
  expect tab.value("Notes") == "| C4 D4/4 r E"
  tab.type("Notes", "| C4 D4/4 E")
  tab.click("Save phrase")
  expect choices_in(tab) == "- - ^-" and tab.count(css(".toast")) == 0
}

test "Escape asks before it throws typing away" {
  tab = open_tab("/")
  tab.click("Edit phrase 1")
  tab.press("escape")
  expect tab.count(css("dialog")) == 0
  tab.click("Edit phrase 1")
  tab.type("Notes", "C D")
  tab.press("escape")
  tab.click("Keep typing")
  expect tab.value("Notes") == "C D"
  tab.click("Cancel")
  tab.click("Discard")
  expect tab.count(css("dialog")) == 0 and tab.is_disabled("Undo")
}

test "with every phrase deleted the page says how to begin, and Undo brings one back" {
  tab = open_tab("/")
  tab.click("Note 32: A’s finger 3")
  for _ in 0..2 {
    tab.click("Edit phrase 1")
    tab.click("Delete phrase")
  }

  expect tab.is_visible("Begin with the first phrase") and tab.count(css(".dock")) == 0
  tab.press("a")
  tab.press("right")
  tab.click("Undo")
  expect fingers_in(tab, 1).ends_with("3") and tab.count(css(".phrase")) == 1
}

test "the browser asks before a reload throws typing away" {
  tab = open_tab("/")
  tab.click("Add a phrase")
  type_phrase(tab, "C D", "12", "23")
  tab.reload()
  expect tab.browser_messages() == ["Leave site?"]
}

test "every way out of the form asks first, just if something in it has changed" {
  set_time_limit(120s)
  way = each("reload", "escape", "cancel")
  field = each("none", "Notes", "Fingers in A", "Fingers in B", "lift")
  tab = open_tab("/")
  tab.click("Edit phrase 2")
  match field {
    "none" => {}
    "lift" => tab.click("Connected to the phrase before, with no lift")
    else => tab.type(field, "1")
  }

  match way {
    "reload" => tab.reload()
    "escape" => tab.press("escape")
    else => tab.click("Cancel")
  }

  has_asked = tab.is_visible("Keep typing") or tab.browser_messages() == ["Leave site?"]
  expect has_asked == (field != "none")
}
