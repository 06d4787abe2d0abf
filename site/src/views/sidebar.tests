import test_tabs { css, open_tab }
import ../helpers { add_phrase, choose, fingers_in, pick, text_of }

with test_tabs

test "the table counts the hard places in each fingering" {
  tab = open_tab("/")
  expect tab.texts(css(".tally tbody tr"))
    == ["Out of reach 1 1 0", "Stretch 1 1 0", "Thumb crossing 0 4 3", "Awkward black key 1 0 0"]
}

test "the joins are listed, and each leads to its note" {
  tab = open_tab("/")
  pick(tab, 2, "All from A")
  expect tab.texts(css(".joins li"))
    == ["A → B Note 9, E5, smoothly", "B → A Note 17, C5, as the hand lifts"]
  tab.click(css(".joins li:last-child button"))
  expect text_of(tab, ".dock h2") == "C5 note 17 of 32"
}

test "a join that takes some effort isn't called smooth" {
  (notes, a, b, words) = each(
    ("C4 F", "15", "32", "F4, by a stretch"),
    ("C4 D", "15", "34", "D4, drawing the hand in"),
    ("C4 D", "35", "21", "D4, by a thumb crossing"),
  )
  tab = open_tab("/")
  add_phrase(tab, notes, a, b)
  tab.click("Note 33: A’s finger {a[..1]}")
  tab.click("Note 34: B’s finger {b[1..]}")
  expect text_of(tab, ".joins li:last-child") == "A → B Note 34, {words}"
}

test "a wider reach makes the join needless, and Undo takes back a whole drag" {
  tab = open_tab("/")
  tab.click("Pupil’s hand")
  tab.type("3 to 4", "4")
  tab.type("1 to 3", "9")
  expect fingers_in(tab, 1) == "5123451153123411"
  tab.type("1 to 3", "12")
  expect text_of(tab, "#spread_1_3 .reading") == "6 keys C–B"
  expect fingers_in(tab, 1) == "5123451131234511"
  tab.click("Undo")
  expect tab.value("1 to 3") == "7" and tab.value("3 to 4") == "4"
}

test "each slider sets the reach of its own two fingers, and no other" {
  tab = open_tab("/")
  tab.click("Pupil’s hand")
  var labels: List<Text> = ["Under 2", "Under 3", "Under 4"]
  for high in 2..=5 {
    for low in 1..high { labels.push("{low} to {high}") }
  }

  for at, label in labels { tab.type(label, "{22 - at}") }
  for at, label in labels { expect tab.value(label) == "{22 - at}" }
}

test "a crossing that hasn't been learned is out of reach" {
  tab = open_tab("/")
  expect tab.count(css(".step[data-to='5'] .from-b .beyond")) == 0
  tab.click("Pupil’s hand")
  tab.type("Under 3", "0")
  expect tab.count(css(".step[data-to='5'] .from-b .beyond")) == 1
}

test "an age sets every slider, and a slider keeps its arrow keys" {
  tab = open_tab("/")
  tab.click("Pupil’s hand")
  tab.click("Teen")
  expect tab.value("1 to 5") == "16" and tab.value("Under 4") == "4"
  tab.press_in("1 to 5", "right")
  expect text_of(tab, ".dock h2") == "D5 note 1 of 32"
}

test "the arrow keys step after a click on a join or an age, but not on a slider" {
  tab = open_tab("/")
  tab.click(css(".joins li:first-child button"))
  tab.press("right")
  expect text_of(tab, ".dock h2") == "C5 note 10 of 32"
  tab.press("left")
  expect text_of(tab, ".dock h2") == "E5 note 9 of 32"
  tab.click("Pupil’s hand")
  tab.press_in("1 to 5", "right")
  expect tab.value("1 to 5") == "13" and text_of(tab, ".dock h2") == "E5 note 9 of 32"
  tab.click("Age 5–6")
  tab.press("right")
  expect text_of(tab, ".dock h2") == "C5 note 10 of 32"
}

test "the arrow keys step after a click on a way out, which then goes" {
  tab = open_tab("/")
  choose(tab, "Für Elise · Chun Yin")
  tab.click("Unpin note 4")
  tab.press("right")
  expect text_of(tab, ".dock h2") == "D♯5 note 2 of 17"
}

test "the heading says whose hand it is" {
  tab = open_tab("/")
  tab.click("Pupil’s hand")
  tab.type("Pupil", "陳小明")
  tab.click("Left")
  expect text_of(tab, ".titles p") == "Two fingerings, combined for 陳小明’s left hand"
  tab.click("Undo")
  tab.click("Undo")
  expect tab.value("Pupil") == "Hei Tung"
}
