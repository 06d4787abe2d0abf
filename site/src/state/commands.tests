import test_tabs { BrowserTab, css, open_tab }
import ../helpers { choose, pick, select_note, text_of, type_phrase }

with test_tabs

fn note_reached(tab: BrowserTab) -> Int {
  text_of(tab, ".dock h2 small").words().list()[1].to_int() else panic("the panel gives a number")
}

// How many notes → moves on by, and then how many ← moves back.
fn steps_taken(tab: BrowserTab) -> (Int, Int) {
  start = note_reached(tab)
  tab.press("right")
  middle = note_reached(tab)
  tab.press("left")
  (middle - start, middle - note_reached(tab))
}

test "the arrow keys step from every control, but for a field, a slider and the tabs" {
  set_time_limit(120s)
  topic = each("Findings", "Pupil’s hand")
  tab = open_tab("/")

  // This has a join, two places beyond the hand and their ways out.
  pick(tab, 1, "All from A")
  select_note(tab, 17)
  tab.click("Own finger 5")
  tab.click("Mute")
  tab.click(topic)
  tab.focus("Title")
  last = if topic == "Findings" { "Name of edition B" } else { "Under 4" }
  while tab.count(css("[aria-label='{last}']:focus")) == 0 {
    tab.press("tab")
    has_own_use =
      tab.count(css("input:not([type=checkbox]):focus, select:focus, [role=tab]:focus")) > 0
    expect steps_taken(tab) == if has_own_use { (0, 0) } else { (1, 1) }
  }
}

test "the arrow keys step after a click on something that takes no focus, or can't keep it" {
  set_time_limit(120s)
  tab = open_tab("/")
  tab.click("Mute")
  pick(tab, 1, "All from A")
  for target in [
    css(".cause"),
    css(".tally tbody tr:first-child"),
    css(".keyboard"),
    "Not playable yet",
    css(".remedies button:first-child"),
    "Undo",
    "Redo",
    "Note 1: B’s finger 4",
  ] {
    tab.click(target)
    expect steps_taken(tab) == (1, 1)
  }

  tab.click("Edit phrase 1")
  type_phrase(tab, "C4", "1", "")
  tab.click("Save phrase")
  expect steps_taken(tab) == (1, 1)
  tab.click("Dismiss")
  expect steps_taken(tab) == (1, 1)
  choose(tab, "Für Elise · Chun Yin")
  expect steps_taken(tab) == (1, 1)
}

test "the arrow keys don't step while a menu or a dialog is open" {
  set_time_limit(120s)
  opener = each("Passages", "Help", "Edit phrase 1", "Print")
  tab = open_tab("/")
  pick(tab, 1, "All from A")
  select_note(tab, 3)
  tab.click(opener)
  expect steps_taken(tab) == (0, 0)
  if opener == "Passages" { return }
  tab.click(css("dialog h2"))
  expect steps_taken(tab) == (0, 0)
}
