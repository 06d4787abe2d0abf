import random
import test_tabs { BrowserTab, css, open_tab }
import ../helpers {
  add_phrase, all_fingers, attributes, choose, open_drawn, open_on, pick, printed_lines,
  printed_slurs, retype, screen_lines, screen_slurs, select_note, text_of,
}
import ../rules/model { reaches }

with test_tabs

// The colour of each printed finger, by where it says that the finger came from.
fn tones_in(tab: BrowserTab) -> List<Text> {
  classes = printed_lines(tab).flat_map(line => attributes(tab, "{line} .finger", "class"))
  classes.filter_map(names => Text(try (try names.cut_text("from-").1).words().list().first()))
}

test "the sheet has one finger for each note, and says where each came from" {
  tab = open_tab("/")
  pick(tab, 2, "All from A")
  select_note(tab, 7)
  tab.click("Own finger 2")
  expect not tab.is_visible(css(".sheet"))
  tab.set_printing(true)
  expect tab.is_visible("Right hand, fingered for Hei Tung") and not tab.is_visible(css(".app"))
  expect tab.texts(css(".sheet .finger")).join("") == "5123452153123411" + "3432145432123423"
  expect tones_in(tab)[..17].join(" ") == "a both both both a a own both b b b b b b both both a"
  expect tab.count(css(".warning-line")) == 0
  expect tab.is_visible("Blue book") and tab.is_visible("Orange book")
}

test "the sheet names the hand, and has each note on its line with its finger above it" {
  tab = open_tab("/")
  tab.click("Pupil’s hand")
  tab.click("Left")
  choose(tab, "New passage")
  add_phrase(tab, "G2 B D", "531", "531")
  tab.set_printing(true)
  expect tab.is_visible("Left hand, fingered for Hei Tung") and tab.is_visible(css(".sheet .bass"))

  // These are the lowest three lines of the bass staff.
  for at, y in ["36", "27", "18"] {
    head = css(".sheet .head:nth-of-type({at + 1})")
    finger = css(".sheet .finger", text: "{5 - 2 * at}")
    expect tab.attribute(head, "cy") == y
    expect tab.attribute(finger, "x") == tab.attribute(head, "cx")
  }
}

test "a fingering that's out of reach is printed only after a question, and with a warning" {
  tab = open_tab("/")
  tab.click("Print")
  expect tab.count(css("dialog")) == 0
  pick(tab, 1, "All from A")
  tab.click("Print")
  tab.click("Print anyway")
  tab.set_printing(true)
  expect text_of(tab, ".warning-line")
    == "Lift the hand before note 9 of line 1, E5. 1 to 3 would span 5 keys. The reach is 3½ keys."
  expect tab.count(css(".sheet .line .beyond")) == 1
}

test "the printed slur stops where the sheet says to lift, and the screen's runs on" {
  tab = open_on("C4 D E F G", "12123", "12123")
  select_note(tab, 3)
  tab.click("Own finger 3")
  expect screen_slurs(tab) == [(1, 5)]
  tab.set_printing(true)
  expect text_of(tab, ".warning-line b") == "Lift the hand before note 4 of line 1, F4."
  expect printed_slurs(tab) == [(1, 3), (4, 5)]
}

test "a note that's left alone by a step out of reach is printed with no slur" {
  tab = open_on("C4 D E", "453", "423")
  expect screen_slurs(tab) == [(1, 3)] and printed_slurs(tab) == [(1, 2)]
}

test "the Minuet is printed with no letters under its notes, and a key to its colours" {
  tab = open_tab("/")
  tab.set_printing(true)
  expect tab.texts(css(".sheet .line text")).join("") == "♯5123451153123411" + "♯4543234321212312"
  expect text_of(tab, ".sheet footer .from-a") == "Blue book"
  expect text_of(tab, ".sheet footer .from-b") == "Orange book"
}

test "a printed line has only fingers and accidentals, and the key explains each finger's colour" {
  set_time_limit(120s)
  (tab, passage) = open_drawn(u64(each(1..=3)))
  tab.set_printing(true)
  for text in tab.texts(css(".sheet .line text")) {
    expect text is "1" | "2" | "3" | "4" | "5" | "♯" | "♭" | "♮"
  }

  var explained = 0
  for (tone, meaning) in [
    ("from-a", "Edition A"),
    ("from-b", "Edition B"),
    ("from-both", "Both editions"),
    ("from-own", "Teacher’s own"),
  ] {
    expect text_of(tab, ".sheet footer .{tone}") == meaning
    explained += tab.count(css(".sheet .finger.{tone}"))
  }

  expect explained == passage.notes().size
}

test "a warning gives the note's line and its place there, while the screen keeps its number" {
  tab = open_tab("/")
  select_note(tab, 17)
  tab.click("Own finger 5")
  expect tab.is_visible("At note 18, D5")
  tab.set_printing(true)
  expect text_of(tab, ".warning-line b") == "Lift the hand before note 2 of line 2, D5."
  expect printed_slurs(tab) == [(1, 14), (18, 32)]
}

test "counting the printed lines and notes leads from each warning to its step out of reach" {
  set_time_limit(120s)
  (tab, passage) = open_drawn(u64(each(1..=6)))
  (notes, fingers) = (passage.notes(), all_fingers(tab))
  tab.set_printing(true)
  var expected = List<Text>(), at = 0
  for i, line in printed_lines(tab) {
    for place in 1..=tab.count(css("{line} .head")) {
      pitch = notes[at].pitch
      is_break = at > 0
        and notes[at].is_connected
        and not reaches(passage.hand, notes[at - 1].pitch, fingers[at - 1], pitch, fingers[at])
      if is_break {
        expected.push("Lift the hand before note {place} of line {i + 1}, {pitch.name()}.")
      }

      at += 1
    }
  }

  expect not expected.is_empty() and tab.texts(css(".warning-line b")) == expected
}

test "a warning goes when a shorter passage is opened" {
  tab = open_tab("/")
  select_note(tab, 17)
  tab.click("Own finger 5")
  expect tab.count(css(".warning-line")) == 1
  choose(tab, "New passage")
  expect tab.count(css(".warning-line")) == 0 and tab.count(css(".sheet footer")) == 1
}

// What's drawn on these lines from left to right, with n for a note, r for a rest and | for a bar
// line.
fn signs_on(tab: BrowserTab, lines: [Text]) -> Text {
  var signs = ""
  for line in lines {
    var found = List<(F64, Text)>()
    for (sign, class, name) in [
      ("n", "head", "cx"), ("r", "rest", "transform"), ("|", "bar-line", "d"),
    ] {
      for place in 1..=tab.count(css("{line} .staff > *")) {
        element = css("{line} .staff > .{class}:nth-child({place})")
        if tab.count(element) == 0 { continue }
        value = tab.attribute(element, name) else panic("a sign has a place")
        x = value.replace("translate(", "").replace("M", "").cut(' ').0.to_float()
        found.push((x else panic("a place begins with its x"), sign))
      }
    }

    for (_, sign) in found.sorted_by(it => it.0) { signs.add(sign) }
  }

  signs
}

test "a bar line at the start of a phrase is printed once, unless it starts the passage" {
  tab = open_on("| C4 D E F", "1234", "")
  add_phrase(tab, "| G F E D |", "5432", "")
  expect signs_on(tab, printed_lines(tab)) == "nnnn|nnnn|"
  expect signs_on(tab, screen_lines(tab)) == "nnnnnnnn|"
  tab.click("Edit phrase 2")
  expect tab.value("Notes") == "| G4 F E D |"
  expect signs_on(tab, [".preview svg"]) == "nnnn|"
  tab.click("Cancel")
  heads = attributes(tab, ".sheet .head", "cx")
  retype(tab, 1, "| C4 D E F |")
  expect signs_on(tab, printed_lines(tab)) == "nnnn|nnnn|"
  expect attributes(tab, ".sheet .head", "cx") == heads
}

test "the sheet has one bar line wherever any were typed after a note or a rest, and no other" {
  set_time_limit(120s)
  var dice = random.new(u64(each(1..=4))), expected = ""
  tab = open_tab("/")
  choose(tab, "New passage")
  for phrase in 1..=6 {
    var words = List<Text>()
    size = 1 + dice.below(9)
    for at in 0..=size {
      bars = [0, 0, 1, 2][dice.below(4)]
      words.grow_by(bars, "|")
      if bars > 0 and not expected.is_empty() and not expected.ends_with("|") { expected.add("|") }
      if at == size { break }
      is_note = at == size / 2 or dice.below(3) > 0
      words.push(if is_note { "C4" } else { "r" })
      expected.add(if is_note { "n" } else { "r" })
    }

    typed = words.join(" ")
    add_phrase(tab, typed, "1".repeat(words.count(word => word == "C4")), "")
    tab.click("Edit phrase {phrase}")
    expect tab.value("Notes") == typed.replace("| |", "|")
    tab.click("Cancel")
  }

  expect printed_lines(tab).size > 1 and signs_on(tab, printed_lines(tab)) == expected
}
