import test_tabs { open_tab }
import ../helpers { choose, fingers_in }

with test_tabs

test "Redo shows the passage that it changes, though another was open at the Undo" {
  tab = open_tab("/")
  tab.click("Note 1: B’s finger 4")
  choose(tab, "Für Elise · Chun Yin")
  tab.click("Undo")
  expect tab.value("Title") == "Minuet in G" and fingers_in(tab, 1).starts_with("5")
  tab.click("Redo")
  expect tab.value("Title") == "Minuet in G" and fingers_in(tab, 1).starts_with("4")
}

test "deleting again by Redo shows the passage that the deleting first left open" {
  tab = open_tab("/")
  choose(tab, "Delete this passage")
  tab.click("Delete")
  expect tab.value("Title") == "Für Elise"
  choose(tab, "B♭ major scale · Hei Tung")
  tab.click("Undo")
  expect tab.value("Title") == "Minuet in G"
  tab.click("Redo")
  expect tab.value("Title") == "Für Elise"
  tab.click("Passages")
  expect tab.is_visible("B♭ major scale · Hei Tung")
    and not tab.is_visible("Minuet in G · Hei Tung")
}

test "Undo shows the passage that it changes, though another was open at the Redo" {
  tab = open_tab("/")
  tab.click("Note 1: B’s finger 4")
  tab.click("Undo")
  choose(tab, "Für Elise · Chun Yin")
  tab.click("Redo")
  tab.click("Undo")
  expect tab.value("Title") == "Minuet in G" and fingers_in(tab, 1).starts_with("5")
}
