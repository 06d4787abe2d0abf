import test_tabs { BrowserTab, css, open_tab }
import ../helpers {
  add_phrase, choose, fingers_in, open_on, pick, saved_text, text_of, type_phrase,
}

with test_tabs

test "a new passage is for the same pupil, and is still there after a reload" {
  tab = open_tab("/")
  choose(tab, "New passage")
  tab.type("Title", "茉莉花")
  tab.type("Name of edition B", "Henle")
  add_phrase(tab, "E G A", "1 2 3", "1 3 4")
  pick(tab, 1, "All from B")
  tab.reload()
  expect fingers_in(tab, 1) == "134" and tab.value("Name of edition B") == "Henle"
  choose(tab, "Für Elise · Chun Yin")
  expect text_of(tab, ".blocked-note") == "4 / 5"
  choose(tab, "茉莉花 · Hei Tung")
  expect text_of(tab, ".note-name") == "E4 / G4 / A4"
}

test "a copy has no pins, and its own reach" {
  tab = open_tab("/")
  pick(tab, 2, "All from A")
  choose(tab, "Copy for another pupil")
  expect tab.is_focused("Pupil") and fingers_in(tab, 2).starts_with("454")
  tab.click("Teen")
  choose(tab, "Minuet in G · Hei Tung")
  expect tab.value("1 to 5") == "12" and fingers_in(tab, 2).starts_with("343")
}

test "deleting every passage leaves a blank one, and can be undone" {
  tab = open_tab("/")
  for _ in 0..3 {
    choose(tab, "Delete this passage")
    tab.click("Delete")
  }

  expect tab.value("Title") == ""
  tab.click("Undo")
  expect tab.value("Title") == "B♭ major scale" and tab.count(css(".phrase .clef.bass")) == 1
}

test "a draft doesn't overwrite a different phrase after another tab deletes its own" {
  (tab, other) = (open_tab("/"), open_tab("/"))
  tab.click("Edit phrase 1")
  type_phrase(tab, "C D", "12", "12")
  other.click("Edit phrase 1")
  other.click("Delete phrase")
  tab.click("Save phrase")
  expect tab.is_visible("Save this phrase in “Minuet in G · Hei Tung”?")
  tab.click("Save")
  expect fingers_in(other, 1) == "4543234321212312" and fingers_in(other, 2) == "12"
  expect other.is_disabled("Undo")
}

test "a draft is saved in its own passage, though another tab has opened a different one" {
  set_time_limit(120s)
  (tab, other) = (open_tab("/"), open_tab("/"))
  tab.click("Edit phrase 1")
  type_phrase(tab, "C D", "12", "12")
  choose(other, "Für Elise · Chun Yin")
  tab.click("Save phrase")
  expect tab.value("Title") == "Minuet in G" and fingers_in(tab, 1) == "12"
  choose(tab, "Für Elise · Chun Yin")
  expect tab.count(css(".phrase")) == 2
}

test "a draft whose passage has gone isn't saved after a no, or if yet another has been opened" {
  set_time_limit(120s)
  (tab, other) = (open_tab("/"), open_tab("/"))
  tab.click("Add a phrase")
  type_phrase(tab, "C D", "12", "12")
  choose(other, "Delete this passage")
  other.click("Delete")
  tab.click("Save phrase")
  expect tab.is_visible("Save this phrase in “Für Elise · Chun Yin”?")
  answer = each("Keep typing", "Save")
  if answer == "Save" { choose(other, "B♭ major scale · Hei Tung") }
  latest = other.stored(:local, "notebook")
  tab.click(answer)
  expect tab.stored(:local, "notebook") == latest and tab.value("Notes") == "C D"
}

// Another tab renames the passage, and this one doesn't hear of it.
fn miss_a_change(tab: BrowserTab) {
  saved = saved_text(tab)
  tab.store(:local, "notebook", saved.replace("Minuet in G", "Menuett"), is_heard: false)
}

test "a tab that missed a change catches up, and doesn't erase it" {
  tab = open_tab("/")
  pick(tab, 2, "All from A")
  miss_a_change(tab)
  tab.click("Undo")
  expect tab.value("Title") == "Menuett" and tab.has_text(css(".toast"), "another tab")
}

test "nor does a pick, Redo, opening a passage or saving a phrase erase a missed change" {
  step = each("pick", "redo", "open", "save")
  tab = open_tab("/")
  pick(tab, 2, "All from A")
  tab.click("Undo")
  miss_a_change(tab)
  latest = tab.stored(:local, "notebook")
  match step {
    "pick" => pick(tab, 1, "All from B")
    "redo" => tab.click("Redo")
    "open" => choose(tab, "Für Elise · Chun Yin")
    else => {
      add_phrase(tab, "C D", "12", "12")
      expect tab.value("Notes") == "C D"
    }
  }

  expect tab.stored(:local, "notebook") == latest and tab.has_text(css(".toast"), "another tab")
}

test "a yes doesn't delete a passage that another tab opened while the question was up" {
  (tab, other) = (open_tab("/"), open_tab("/"))
  choose(tab, "Delete this passage")
  choose(other, "Für Elise · Chun Yin")
  latest = other.stored(:local, "notebook")
  tab.click("Delete")
  expect tab.stored(:local, "notebook") == latest and tab.value("Title") == "Für Elise"
}

test "saved text that leaves a note or a pin with no finger is refused" {
  (label, removed) = each(("Best fit", `"a":5,"b":4,`), ("All from A", `"a":5,`))
  tab = open_on("C4 C", "55", "44")
  pick(tab, 1, label)
  saved = saved_text(tab)
  tab.store(:local, "notebook", saved.replace(removed, ""))
  tab.reload()
  expect tab.is_visible("Your saved passages couldn’t be read, so these are the examples.")
}

test "saved text that can't be read is set aside by the next change, and not overwritten" {
  tab = open_tab("/")
  tab.store(:local, "notebook", "damaged")
  tab.reload()
  pick(tab, 2, "All from A")
  expect tab.stored(:local, "notebook.unread") == "damaged"
}

test "with no room to save, the page says so and keeps each change until there is" {
  tab = open_tab("/")
  tab.set_storage_full(true)
  pick(tab, 2, "All from A")
  expect tab.is_visible("Your changes couldn't be saved on this device.")
  tab.set_storage_full(false)
  pick(tab, 1, "All from B")
  tab.reload()
  expect tab.texts(css(".phrase button[aria-pressed=true]")) == ["All from B", "All from A"]
}
