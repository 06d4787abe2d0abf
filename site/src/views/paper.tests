import test_tabs { css, open_tab }
import ../helpers { pick, select_note, text_of, type_phrase }

with test_tabs

test "the printout has one finger for each note, and says where each came from" {
  tab = open_tab("/")
  pick(tab, 2, "All from A")
  select_note(tab, 7)
  tab.click("Own finger 2")
  expect not tab.is_visible(css(".paper"))
  tab.set_printing(true)
  expect tab.is_visible("Right hand, fingered for Hei Tung") and not tab.is_visible(css(".app"))
  expect tab.texts(css(".paper .finger")).join("") == "5123452153123411" + "3432145432123423"
  expect tab.texts(css(".source"))[..17].join(" ") == "A AB AB AB A A T AB B B B B B B AB AB A"
  expect tab.count(css(".warning-line")) == 0
  expect tab.is_visible("A Blue book") and tab.is_visible("B Orange book")
}

test "the printout names the hand, and has each note on its line with its finger above it" {
  tab = open_tab("/")
  tab.click("Pupil’s hand")
  tab.click("Left")
  tab.click("Passages")
  tab.click("New passage")
  tab.click("Add a phrase")
  type_phrase(tab, "G2 B D", "531", "531")
  tab.click("Save phrase")
  tab.set_printing(true)
  expect tab.is_visible("Left hand, fingered for Hei Tung") and tab.is_visible(css(".paper .bass"))

  // These are the lowest three lines of the bass staff.
  for at, y in ["36", "27", "18"] {
    head = css(".paper .head:nth-of-type({at + 1})")
    finger = css(".paper .finger", text: "{5 - 2 * at}")
    expect tab.attribute(head, "cy") == y
    expect tab.attribute(finger, "x") == tab.attribute(head, "cx")
  }
}

test "a fingering that's out of reach is printed only after a question, and with a warning" {
  tab = open_tab("/")
  tab.click("Print")
  expect tab.count(css("dialog")) == 0
  pick(tab, 1, "All from A")
  tab.click("Print")
  tab.click("Print anyway")
  tab.set_printing(true)
  expect text_of(tab, ".warning-line")
    == "Lift the hand before note 9, E5. 1 to 3 would span 5 keys. The reach is 3½ keys."
  expect tab.count(css(".paper .line .beyond")) == 1
}
