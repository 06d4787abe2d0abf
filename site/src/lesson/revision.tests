import json
import ../music/keys { is_on_piano }
import ../music/pitch { Letter }
import ../music/rhythm { Length, Symbol }
import ../rules/note { Note }
import ../samples { as_written, child, typed }
import ./draft { Draft }
import ./examples
import ./passage { Passage }
import ./written { can_be_fingered }

test "opening a phrase and saving it changes nothing" {
  for example in examples.all() {
    for tune in example.phrases {
      expect with_choices_from(tune, Draft.of(tune).phrase()) == tune
    }
  }
}

test "pins and lifts follow their notes when others are added and removed" {
  var before = typed("C D E F", "1234", "2345").phrase()
  before.set_pin(1, :own(4))
  before.set_pin(3, :edition(:b))
  before.notes[3].is_connected = false
  notes = with_choices_from(before, typed("A3 B C D F", "12124", "12235").phrase()).notes
  expect notes.map(note => note.pin) == [:free, :free, :free, :own(4), :edition(:b)]
  expect notes.map(note => note.is_connected) == [false, true, true, true, false]
}

test "a note that's added to a picked phrase is picked too" {
  var before = typed("C D", "12", "23").phrase()
  before.pick(:edition(:b))
  expect with_choices_from(before, typed("C D E", "123", "2-4").phrase()).picked() == :edition(:b)
}

test "a lift, and a connection across a rest, outlast a corrected octave" {
  var before = typed("C4 D r E F", "1234", "1234").phrase()
  before.notes[1].is_connected = false
  before.notes[2].is_connected = true
  kept = with_choices_from(before, typed("C5 D r E r F", "1234", "1234").phrase())
  expect kept.notes.map(note => note.is_connected) == [false, false, true, false]
}

test "a lift that only came from a rest goes with it" {
  after = typed("C D", "12", "12").phrase()
  expect with_choices_from(typed("C r D", "12", "12").phrase(), after) == after
}

test "her lift on a note that comes to start its phrase waits there, unless the phrase is connected" {
  var whole = typed("C D E", "123", "").phrase()
  whole.set_connected(1, false)
  cut = with_choices_from(whole, typed("D E", "23", "").phrase())
  expect choices_lost(whole, cut) == []
  expect with_choices_from(cut, typed("C D E", "123", "").phrase()) == whole

  // The form takes it away. That's worth saying only if the form didn't show it.
  connected = Draft { ..typed("D E", "23", ""), is_connected: true }.phrase()
  expect with_choices_from(whole, connected) == connected and choices_lost(whole, connected) == [1]
  expect with_choices_from(cut, connected) == connected and choices_lost(cut, connected) == []
}

test "a lift that's put before a phrase stays before the phrase" {
  var before = Draft { ..typed("D E", "23", ""), is_connected: true }.phrase()
  before.set_connected(0, false)
  after = typed("C D E", "123", "").phrase()
  expect with_choices_from(before, after) == after and choices_lost(before, after) == []
}

fn lost_by(before: Phrase, notes: Str, a: Str, b: Str) -> List<Int> {
  choices_lost(before, with_choices_from(before, typed(notes, a, b).phrase()))
}

test "a pin or a lift is reported lost just when its note or its edition goes" {
  var before = typed("C D E F", "1234", "2345").phrase()
  before.set_pin(1, :own(4))
  before.set_pin(2, :edition(:b))
  before.notes[3].is_connected = false
  expect lost_by(before, "D5 E r F", "234", "345") == []
  expect lost_by(before, "C E F", "134", "245") == [1]
  expect lost_by(before, "C D E F", "1234", "23-5") == []
  expect lost_by(before, "C D E F", "1234", "----") == [2]
  expect lost_by(before, "C D E", "123", "234") == [3]
}

test "a note can leave a picked phrase without a report, unless it has her own finger" {
  var before = typed("C D E", "123", "234").phrase()
  before.pick(:edition(:b))
  before.set_pin(2, :own(5))
  expect lost_by(before, "C", "1", "2") == [2]
}

test "any phrase can be opened and saved, with every pin and lift as it was" (
  drawn: List<(Note, Bool)>,
) {
  var notes = List<WrittenNote>(), symbols = List<Symbol>()
  for (note, follows_rest) in drawn {
    // The form refuses a note that's off the piano.
    if not is_on_piano(note.pitch.key()) { continue }
    if follows_rest { symbols.push(:rest(Length {})) }
    symbols.push(:note(Length {}))
    notes.push(as_written(note))
  }

  if not can_be_fingered(notes) { return }
  tune = Phrase { notes, rhythm: symbols }
  kept = with_choices_from(tune, Draft.of(tune).phrase())
  expect kept == tune and choices_lost(tune, kept) == []
}

test "a pin on the only note that an edition numbers is missed when that note goes" {
  var before = typed("C D E F", "1234", "2---").phrase()
  before.set_pin(0, :edition(:b))
  expect lost_by(before, "D E F", "234", "---") == [0]
}

test "a note of a picked phrase is reported if it has to take the other edition's finger" {
  var before = typed("C D E", "123", "234").phrase()
  before.pick(:edition(:b))
  expect lost_by(before, "C D E", "123", "2-4") == []
  expect lost_by(before, "C D E", "123", "---") == [0, 1, 2]
}

// The teacher's work on the notes from C to F. A toggle is an edit that adds or removes something.
type Work = lift(Degree) | connect(Degree) | toggle_rest(Degree) | toggle_note(Degree)
type Degree = Int where 0 <= it < 4

// What she has done at one of those notes. The rest comes before it.
data Slot { is_typed: Bool = true, has_rest: Bool = false, has_her_lift: Bool = false }

fn degrees_typed(slots: [Slot]) -> List<Int> {
  List.filled_by(slots.size, degree => Int(degree)).filter(degree => slots[degree].is_typed)
}

// The phrase ends on a G. No two notes have the same letter or finger, so none is mistaken.
fn phrase_from(slots: [Slot]) -> Phrase {
  degrees = degrees_typed(slots)
  notes = degrees.map(
    degree => (if slots[degree].has_rest { "r " } else { "" }) + "{Letter.all[degree].name}4"
  )
  typed("{notes.join(" ")} G4", "{degrees.map(degree => "{degree + 1}").join("")}5", "").phrase()
}

test "through any edits her lift stays until she removes it, or is reported as its note goes" (
  all_work: [Work; 12],
) {
  var slots = List.filled(4, Slot {})
  var passage = Passage { hand: child, phrases: [phrase_from(slots)] }
  for work in all_work {
    match work {
      :lift(degree) | :connect(degree) => {
        // The panel's box changes what it shows, and is off for the first note.
        at = degrees_typed(slots).find(degree) else continue
        if at == 0 or passage.phrases[0].notes[at].is_connected != (work is :lift(_)) { continue }
        passage.set_connected(at, work is :connect(_))
        slots[degree].has_her_lift = work is :lift(_)
      }
      :toggle_rest(degree) | :toggle_note(degree) => {
        (before, degrees, earlier) = (copy passage.phrases[0], degrees_typed(slots), slots[degree])
        if work is :toggle_rest(_) {
          slots[degree].has_rest = not earlier.has_rest
        } else {
          slots[degree] = Slot { is_typed: not earlier.is_typed }
        }

        kept = with_choices_from(before, phrase_from(slots))
        lost = choices_lost(before, kept).map(at => degrees[at])
        for other in degrees {
          if slots[other].has_her_lift { expect not lost.has(other) }
        }

        if earlier.has_her_lift and not slots[degree].is_typed { expect lost.has(degree) }
        passage.phrases[0] = json.decode<Phrase>(json.encode(kept))
      }
    }

    for at, degree in degrees_typed(slots) {
      slot = slots[degree]
      is_connected = passage.phrases[0].notes[at].is_connected
      if slot.has_her_lift { expect not is_connected }
      if at > 0 and not slot.has_her_lift and not slot.has_rest { expect is_connected }
    }
  }
}
