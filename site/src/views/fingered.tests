import test_tabs { css, open_tab }
import ../helpers {
  all_fingers, open_drawn, open_on, printed_lines, printed_slurs, screen_slurs, select_note,
  text_of,
}
import ../rules/model { slurs_in }

with test_tabs

test "the Minuet's two G4s have no slur, and are still connected" {
  tab = open_tab("/")
  expect screen_slurs(tab) == [(1, 14), (17, 32)] and printed_slurs(tab) == [(1, 14), (17, 32)]
  select_note(tab, 16)
  expect not tab.is_checked("Lift the hand before this note")
  expect text_of(tab, ".commentary") == "The same key again."
}

test "one key has no slur however it's spelled, and two keys with one letter have" {
  tab = open_on("F#4 Gb r F F#", "2212", "2212")
  expect screen_slurs(tab) == [(3, 4)] and printed_slurs(tab) == [(3, 4)]
}

test "a slur that's split between lines is judged as a whole" {
  (last, finger, slurs) = each(("G", "1", List<(Int, Int)>()), ("A", "2", [(1, 21)].list()))
  fingers = "1".repeat(20) + finger
  tab = open_on("G4 ".repeat(20) + last, fingers, fingers)
  expect printed_lines(tab).size == 2 and tab.count(css(".system")) == 2
  expect screen_slurs(tab) == slurs and printed_slurs(tab) == slurs
}

test "what a break leaves of a slur isn't printed if it's all on one key" {
  tab = open_on("C4 C D E", "1112", "1112")
  expect screen_slurs(tab) == [(1, 4)] and printed_slurs(tab) == [(3, 4)]
}

test "the screen and the sheet draw the slurs of a plain model, however the lines fall" {
  set_time_limit(120s)
  (tab, passage) = open_drawn(u64(each(1..=12)))
  (hand, notes, fingers) = (passage.hand, passage.notes(), all_fingers(tab))
  expect screen_slurs(tab) == slurs_in(hand, notes, fingers, false)
  expect printed_slurs(tab) == slurs_in(hand, notes, fingers, true)
}
