import test_tabs { css, open_tab }
import ./helpers { fingers_in, line_in, open_on, pick, select_note, text_of }

with test_tabs

test "the page opens on a passage that takes fingers from both editions" {
  tab = open_tab("/")
  expect tab.texts(css("h1")) == ["Minuet in G"]
  expect fingers_in(tab, 1) == "51234511" + "53123411"
  expect fingers_in(tab, 2) == "4543234321212312"
  expect tab.count(css("#phrase-1 .head")) == 16 and tab.count(css("#phrase-1 .slur")) == 1
}

test "README.md's example works as shown" {
  tab = open_on("G4 A B C D G4 E5 D", "1 - - - - 1 3 -", "1 - - 1 3 1 5 -")
  expect line_in(tab, :a) == "12345132" and line_in(tab, :b) == "12313154"
  expect tab.count(css(".step[data-to='7'] .from-a .beyond")) == 1
  expect tab.count(css(".step[data-to='6'] .from-b .beyond")) == 1
  expect fingers_in(tab, 1) == "12345154"
  expect text_of(tab, ".joins li") == "A → B Note 7, E5, smoothly"
}

test "each phrase can be picked from either edition, and given back" {
  tab = open_tab("/")
  pick(tab, 1, "All from B")
  pick(tab, 2, "All from A")
  expect fingers_in(tab, 1) == "4123131153123411"
  expect fingers_in(tab, 2) == "3432145432123423"
  expect tab.texts(css(".phrase button[aria-pressed=true]")) == ["All from B", "All from A"]
  pick(tab, 1, "Best fit")
  expect fingers_in(tab, 1) == "5123451153123411"
}

test "pinning one finger reroutes its neighbours, and a second click frees it" {
  tab = open_tab("/")
  tab.click("Note 14: A’s finger 5")
  expect fingers_in(tab, 1).starts_with("512345115312" + "45")
  expect tab.texts(css(".station[aria-pressed=true]")) == ["5"]
  expect tab.texts(css(".dock h2")) == ["G5 note 14 of 32"]
  tab.click("Note 14: A’s finger 5")
  expect fingers_in(tab, 1) == "5123451153123411"
}

test "the teacher's own finger outlasts a pick, and Undo takes back each in turn" {
  tab = open_tab("/")
  select_note(tab, 7)
  tab.click("Own finger 2")
  pick(tab, 1, "All from A")
  expect fingers_in(tab, 1) == "5123452131234511"
  tab.click("Undo")
  expect fingers_in(tab, 1) == "5123452153123411"
  tab.press("ctrl+z")
  expect fingers_in(tab, 1) == "5123451153123411" and tab.is_disabled("Undo")
  tab.click("Redo")
  expect tab.texts(css(".station.from-own")) == ["2"]
}

test "the keys step through the notes and pin them, and stop at either end" {
  tab = open_tab("/")
  tab.press("left")
  tab.press("b")
  expect fingers_in(tab, 1).starts_with("41")
  tab.press("0")
  tab.press("right")
  tab.press("2")
  expect fingers_in(tab, 1).starts_with("52")
  select_note(tab, 32)
  tab.click("Next note")
  expect tab.texts(css(".dock h2")) == ["A4 note 32 of 32"]
}

test "each pinning key gives the finger that it names" {
  tab = open_tab("/")
  for key in ["1", "2", "3", "4", "5"] {
    tab.press(key)
    expect tab.texts(css(".station.from-own")) == [key]
  }

  tab.press("a")
  expect tab.texts(css(".pins [aria-pressed=true]")) == ["A: 5"]
}

test "on a phone nothing spills over, and the lines keep their fingers" {
  tab = open_tab("/")
  tab.resize(360, 740)
  expect not tab.overflows_horizontally(css("html"))
  expect tab.count(css("#phrase-1 .system")) == 4 and fingers_in(tab, 1) == "5123451153123411"
  for _ in 0..12 { tab.click("Next note") }
  expect not tab.bounding_box(css(".column.current")).overlaps(tab.bounding_box(css(".dock")))
}

test "the help lists the shortcuts, which are off while it's open" {
  tab = open_tab("/")
  tab.click("Help")
  expect tab.has_text(css("dialog"), "Pin B’s finger")
  tab.press("b")
  tab.click("Close")
  expect tab.is_disabled("Undo")
}

test "random use doesn't break the page" {
  set_time_limit(120s)
  open_tab("/").run_random_steps(80)
}

test "a passage of 500 notes is fingered, with each of its hard places found" {
  set_time_limit(120s)
  tab = open_tab("/")
  tab.click("Add a phrase")
  tab.paste("Notes", "D5/4 G4/8 A B C | D/4 G4 G | E5 C/8 D E F# | G/4 r | ".repeat(36))
  tab.paste("Fingers in A", "51234511312345".repeat(36))
  tab.paste("Fingers in B", "41231311531234".repeat(36))
  tab.click("Save phrase")
  expect fingers_in(tab, 3) == "51234511531234".repeat(36)
  tab.click("Next note")
  pick(tab, 3, "All from A")
  expect tab.count(css(".wash")) == 72
  tab.click("Unpin note 41")
  expect tab.count(css(".wash")) == 70
}
