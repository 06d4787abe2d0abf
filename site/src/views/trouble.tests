import test_tabs { BrowserTab, css, open_tab }
import ../helpers { choose, fingers_in, open_on, open_saved, pick, select_note, text_of }
import ../lesson/passage { Passage }
import ../rules/links { blockages_in }
import ../rules/model { hopeless_in }
import ../samples { as_written, in_crotchets, passages }

with test_tabs

fn blocked_notes(tab: BrowserTab) -> List<Int> {
  List.filled_by(32, at => at + 1).filter(note => tab.count(css(".wash[data-note='{note}']")) == 1)
}

test "two pins with no join between them are blocked, until one is freed" {
  tab = open_tab("/")
  expect blocked_notes(tab) == []
  tab.click("Note 18: A’s finger 4")
  tab.click("Note 21: B’s finger 2")
  expect blocked_notes(tab) == [18, 19, 20, 21]
  expect tab.texts(css(".station:has(.blamed)")) == ["4", "2"]
  expect text_of(tab, ".cause")
    == "Your pins on notes 18 and 21 leave no playable join between them."
  expect tab.count(css("#phrase-2 .blocked")) == 1 and tab.count(css("#phrase-1 .blocked")) == 0
  expect tab.count(css(".broken-route")) == 1
  for note in 19..=21 { expect not text_of(tab, ".joins").contains("Note {note}") }
  tab.click("Unpin note 18")
  expect blocked_notes(tab) == []
  expect text_of(tab, ".verdict") == "Every step is within Hei Tung’s reach."
}

test "of two pins on a blocked run, only the one that matters is named and ringed" {
  tab = open_on("C4 G4", "1 5", "2 5")
  tab.click("Note 1: A’s finger 1")
  select_note(tab, 2)
  tab.click("Own finger 2")
  expect blocked_notes(tab) == [1, 2]
  expect text_of(tab, ".cause")
    == "Your pin on note 2 leaves no playable way from note 1 to note 2."
  expect tab.name_of(css(".station:has(.blamed)")) == "Note 2: your own finger 2"
}

test "a picked phrase that's too wide offers to free just the notes that it must" {
  tab = open_tab("/")
  tab.click("Pupil’s hand")
  pick(tab, 1, "All from A")
  tab.click("Not playable yet")
  expect blocked_notes(tab) == [8, 9]
  expect text_of(tab, ".cause")
    == "Your pin on note 9 leaves no playable way from note 8 to note 9."
  expect text_of(tab, ".detail") == "At note 9, E5: 1 to 3 would span 5 keys. The reach is 3½ keys."
  expect text_of(tab, ".remedies button") == "Unpin note 9 / Lift before note 9"
  tab.click("Lift before note 9")
  expect blocked_notes(tab) == [] and fingers_in(tab, 1) == "5123451131234511"
}

test "the pins to blame are ringed in every blocked run" {
  tab = open_tab("/")
  tab.click("Note 6: B’s finger 3")
  tab.click("Note 9: A’s finger 3")
  tab.click("Note 17: A’s finger 3")
  expect blocked_notes(tab) == [6, 7, 8, 9]
  expect tab.count(css("#phrase-1 .blamed")) == 2 and tab.count(css("#phrase-2 .blamed")) == 0
}

test "with several places, it explains the one that's chosen" {
  tab = open_tab("/")
  pick(tab, 1, "All from B")
  select_note(tab, 15)
  tab.click("Lift the hand before this note")
  expect blocked_notes(tab) == [6, 7, 14, 15]
  expect text_of(tab, ".verdict h2") == "2 places beyond Hei Tung’s hand"
  expect text_of(tab, ".cause")
    == "Neither edition gets from note 14 to note 15, and nor does a mix of them."
  tab.click("Notes 6–7")
  tab.click("Use finger 4 on note 6")
  expect blocked_notes(tab) == [14, 15] and fingers_in(tab, 1) == "4123141153123411"
}

test "no join is suggested between two pins that leave none" {
  tab = open_on("C4 D E", "224", "133")
  tab.click("Note 1: A’s finger 2")
  tab.click("Note 3: B’s finger 3")
  expect text_of(tab, ".cause") == "Your pins on notes 1 and 3 leave no playable join between them."
  expect text_of(tab, ".joins li") == ""
}

test "no join is suggested by way of a finger that's out of reach" {
  tab = open_on("C4 A4 B", "145", "223")
  tab.click("Note 1: A’s finger 1")
  tab.click("Note 3: B’s finger 3")
  select_note(tab, 2)
  tab.click("Own finger 2")
  expect blocked_notes(tab) == [1, 2] and text_of(tab, ".joins li") == ""
  select_note(tab, 3)
  tab.click("Lift the hand before this note")
  expect text_of(tab, ".joins li") == "A → B Note 3, B4, as the hand lifts"
}

test "a pin is still blamed where unpinning can't help, and the page says that it can't" {
  (pin, blocked) = each(("Note 2: A’s finger 5", [2, 3]), ("Note 2: B’s finger 2", [1, 2]))
  tab = open_on("C4 D E", "453", "423")
  expect text_of(tab, ".cause")
    == "Neither edition gets from note 1 to note 3, and nor does a mix of them."
  expect text_of(tab, ".hopeless") == ""
  tab.click(pin)
  expect blocked_notes(tab) == blocked
  expect text_of(tab, ".cause")
    == "Your pin on note 2 leaves no playable way from note {blocked[0]} to note {blocked[1]}."
  expect text_of(tab, ".hopeless")
    == "Unpinning won’t be enough: notes 1 to 3 can’t be played whichever pins you free."
}

test "nothing is added if freeing one pin is enough, so long as her own finger stays" {
  tab = open_on("C4 D E", "453", "423")
  tab.click("Note 2: A’s finger 5")
  select_note(tab, 1)
  tab.click("Own finger 1")
  expect text_of(tab, ".cause").starts_with("Your pin on note 2 ")
  expect text_of(tab, ".hopeless") == ""
  tab.click("Unpin note 2")
  expect fingers_in(tab, 1) == "123" and blocked_notes(tab) == []
}

test "nothing is added to the blame of the two pins in Für Elise" {
  tab = open_tab("/")
  choose(tab, "Für Elise · Chun Yin")
  expect text_of(tab, ".cause") == "Your pins on notes 4 and 5 leave no playable join between them."
  expect text_of(tab, ".hopeless") == ""
}

test "the page says that unpinning won't be enough just where trying every way agrees" {
  set_time_limit(120s)
  var said = 0, unsaid = 0
  for (hand, drawn) in passages(1) + passages(2) {
    passage = Passage { hand, phrases: [in_crotchets(drawn.map(as_written))] }
    notes = passage.notes()
    blaming =
      blockages_in(hand, notes).filter(run => not pins_to_blame(hand, notes, run).is_empty())
    if blaming.is_empty() { continue }
    tab = open_saved(passage)
    hopeless = hopeless_in(hand, notes)
    for run in blockages_in(hand, notes) {
      select_note(tab, run.first + 1)
      around = hopeless.first_where(((first, last)) => first <= run.first and run.last <= last)
      if blaming.has(run) and around is some((first, last)) {
        expect text_of(tab, ".hopeless")
          == "Unpinning won’t be enough: notes {first + 1} to {last + 1} can’t be played whichever pins you free."
        said += 1
      } else {
        expect text_of(tab, ".hopeless") == ""
        unsaid += 1
      }
    }

    tab.close()
  }

  expect said > 0 and unsaid > 0
}
