import test_tabs { BrowserTab, css, open_tab, wait }
import ../helpers { pick, screen_slurs, select_note, text_of }

with test_tabs

fn key_of(tab: BrowserTab, selector: Str) -> Text? { tab.attribute(css(selector), "data-key") }

test "the keyboard shows each note's key and finger, and the key that it leaves" {
  tab = open_tab("/")
  expect key_of(tab, ".playing") == "74" and text_of(tab, ".pressing") == "5"
  expect tab.count(css(".held")) == 0
  tab.click("Next note")
  expect key_of(tab, ".playing") == "67" and key_of(tab, ".held") == "74"
  expect tab.name_of(css(".keyboard")) == "Finger 1 on G4"
  select_note(tab, 13)
  expect key_of(tab, ".black.playing") == "78" and text_of(tab, ".pressing") == "3"
  select_note(tab, 15)
  expect tab.count(css(".held")) == 0
}

test "each step is described" {
  tab = open_tab("/")
  pick(tab, 1, "All from B")
  pick(tab, 2, "All from A")
  for (note, words) in [
    (1, "The hand lands on finger 4."),
    (2, "4 to 1 stretches 4 keys. The reach is 4½ keys."),
    (5, "The thumb passes under 3, by 1 key."),
    (7, "3 to 1 would span 4 keys. The reach is 3½ keys."),
    (8, "The same key again."),
    (27, "2 to 1 lies under the hand. The thumb is on a black key."),
  ] {
    select_note(tab, note)
    expect text_of(tab, ".commentary") == words
  }
}

test "a lift breaks the slur at that note alone" {
  tab = open_tab("/")
  select_note(tab, 9)
  tab.click("Lift the hand before this note")
  expect text_of(tab, ".commentary") == "The hand lands on finger 5."
  expect screen_slurs(tab) == [(1, 8), (9, 14), (17, 32)]
  tab.click("Previous note")
  expect not tab.is_checked("Lift the hand before this note")
}

test "Play keeps the rhythm, stops at the end and then starts over" {
  tab = open_tab("/")
  tab.click("Play")
  wait(2200ms)
  expect text_of(tab, ".dock h2") == "B4 note 4 of 32"
  tab.click("Pause")
  wait(5s)
  expect text_of(tab, ".dock h2") == "B4 note 4 of 32"
  tab.type("Tempo", "Lively")
  tab.click("Play")
  wait(11s)
  expect text_of(tab, ".dock h2") == "A4 note 32 of 32"
  tab.click("Play")
  expect text_of(tab, ".dock h2") == "D5 note 1 of 32"
}

test "playing goes on through a pick, and stops for the editor" {
  tab = open_tab("/")
  tab.press("p")
  pick(tab, 2, "All from A")
  wait(1200ms)
  tab.click("Edit phrase 1")
  wait(5s)
  tab.click("Cancel")
  expect text_of(tab, ".dock h2") == "G4 note 2 of 32" and tab.is_visible("Play")
}

fn is_thumb_leftmost(tab: BrowserTab) -> Bool {
  tips = tab.bounding_boxes(css(".keyboard .tip"))
  tips[0].x < tips[4].x
}

test "the drawn hand is the one that plays" {
  tab = open_tab("/")
  tab.set_reduced_motion(true)
  expect is_thumb_leftmost(tab)
  tab.click("Hei Tung’s right hand")
  tab.click("Left")
  expect not is_thumb_leftmost(tab)
}
