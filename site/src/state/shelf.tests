import random
import test_tabs { BrowserTab, css, open_tab, role }
import ../helpers { choose, fingers_in, notebook_in, text_of }

with test_tabs

test "Redo shows the passage that it changes, though another was open at the Undo" {
  tab = open_tab("/")
  tab.click("Note 1: B’s finger 4")
  choose(tab, "Für Elise · Chun Yin")
  tab.click("Undo")
  expect tab.value("Title") == "Minuet in G" and fingers_in(tab, 1).starts_with("5")
  tab.click("Redo")
  expect tab.value("Title") == "Minuet in G" and fingers_in(tab, 1).starts_with("4")
}

test "deleting again by Redo shows the passage that the deleting first left open" {
  tab = open_tab("/")
  choose(tab, "Delete this passage")
  tab.click("Delete")
  expect tab.value("Title") == "Für Elise"
  choose(tab, "B♭ major scale · Hei Tung")
  tab.click("Undo")
  expect tab.value("Title") == "Minuet in G"
  tab.click("Redo")
  expect tab.value("Title") == "Für Elise"
  tab.click("Passages")
  expect tab.is_visible("B♭ major scale · Hei Tung")
    and not tab.is_visible("Minuet in G · Hei Tung")
}

test "Undo shows the passage that it changes, though another was open at the Redo" {
  tab = open_tab("/")
  tab.click("Note 1: B’s finger 4")
  tab.click("Undo")
  choose(tab, "Für Elise · Chun Yin")
  tab.click("Redo")
  tab.click("Undo")
  expect tab.value("Title") == "Minuet in G" and fingers_in(tab, 1).starts_with("5")
}

test "a digit on a slider pins a finger, and Undo ends when another tab opens a passage" {
  tab = open_tab("/")
  tab.click("Pupil’s hand")
  tab.press_in("1 to 5", "4")
  expect text_of(tab, "#spread_1_5 .reading") == "6 keys C–B"
  expect tab.name_of(css(".station.from-own")) == "Note 1: your own finger 4"
  expect not tab.is_disabled("Undo")
  choose(open_tab("/"), "Für Elise · Chun Yin")
  expect tab.value("Title") == "Für Elise" and tab.is_disabled("Undo")
}

type Act = pin | type_title | add | duplicate | delete | open_next | undo | redo

// The focus may be in a field, which would take the key for itself.
fn press_shortcut(tab: BrowserTab, key: Str) { tab.press_in(role(:button, "Help"), key) }

fn perform(tab: BrowserTab, act: Act, turn: Int) {
  match act {
    :pin => press_shortcut(tab, "{turn % 5 + 1}")
    :type_title => tab.type("Title", "{turn + 10}")
    :add => choose(tab, "New passage")
    :duplicate => choose(tab, "Copy for another pupil")
    :delete => {
      choose(tab, "Delete this passage")
      tab.click("Delete")
    }
    :open_next => {
      now = notebook_in(tab)
      tab.click("Passages")
      tab.click(css("[role=menuitemradio]:nth-of-type({(now.open + 1) % now.passages.size + 1})"))
    }
    :undo => press_shortcut(tab, "ctrl+z")
    :redo => press_shortcut(tab, "ctrl+shift+z")
  }
}

test "Undo and Redo bring back all as it was just before and just after a change" {
  set_time_limit(120s)
  var dice = random.new(u64(each(1..=6)))
  likely: List<Act> = Act.all + [:open_next, :open_next, :undo, :undo, :undo, :redo, :redo]
  tab = open_tab("/")

  // Each change is kept as the notebooks before and after it. The first `done` are in force.
  var changes = List<(Notebook, Notebook)>(), done = 0, is_typing = false
  for turn in 0..30 {
    act = likely[dice.below(likely.size)]
    before = notebook_in(tab)
    perform(tab, act, turn)
    after = notebook_in(tab)
    match act {
      :undo if done > 0 => {
        done -= 1
        expect after == changes[done].0
      }
      :redo if done < changes.size => {
        expect after == changes[done].1
        done += 1
      }
      :undo | :redo => {
        expect after == before
        continue
      }
      :open_next => expect after.passages == before.passages
      :type_title if is_typing => changes[done - 1].1 = copy after
      else => {
        if after == before { continue }
        changes.truncate(done)
        changes.push((copy before, copy after))
        done += 1
      }
    }

    is_typing = act == :type_title
    expect tab.value("Title") == after.passages[after.open].title
  }
}
