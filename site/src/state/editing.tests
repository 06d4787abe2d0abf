import test_tabs { BrowserTab, css, open_tab }
import ../helpers { choose, notebook_in, type_phrase }

with test_tabs

fn delete_passage(tab: BrowserTab) {
  choose(tab, "Delete this passage")
  tab.click("Delete")
}

test "whatever another tab does, the form changes its own passage and no other, or else asks" {
  set_time_limit(120s)
  meanwhile = each("open", "new", "copy", "delete another", "delete it", "rename it")
  (opener, closer) = each(
    ("Add a phrase", "Save phrase"),
    ("Edit phrase 1", "Save phrase"),
    ("Edit phrase 1", "Delete phrase"),
  )
  (tab, other) = (open_tab("/"), open_tab("/"))
  choose(tab, "Für Elise · Chun Yin")
  own = notebook_in(tab).passages[1]
  tab.click(opener)
  type_phrase(tab, "C D", "12", "12")
  match meanwhile {
    "new" => choose(other, "New passage")
    "copy" => choose(other, "Copy for another pupil")
    "delete it" => delete_passage(other)
    "rename it" => other.type("Title", "Bagatelle")
    else => choose(other, "Minuet in G · Hei Tung")
  }

  if meanwhile == "delete another" { delete_passage(other) }
  if meanwhile == "delete it" and closer == "Delete phrase" {
    expect not tab.is_visible(closer)
    return
  }

  before = notebook_in(tab).passages
  tab.click(closer)
  after = notebook_in(tab).passages
  expect after.size == before.size
  for at, earlier in before { expect (after[at] != earlier) == (earlier == own) }
  if not before.has(own) { expect tab.count(css(".editor")) == 1 }
}
