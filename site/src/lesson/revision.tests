import json
import ../music/keys { is_on_piano }
import ../music/pitch { Letter, Octave, Pitch }
import ../music/rhythm { Length, Symbol }
import ../rules/note { Note, Pin }
import ../samples { as_written, child, in_crotchets, typed }
import ./draft { Draft }
import ./examples
import ./fingering
import ./sheet { Sheet }
import ./written { can_be_fingered }

test "opening a phrase and saving it changes nothing" {
  for example in examples.all() {
    for tune in example.phrases {
      expect with_choices_from(tune, Draft.of(tune).phrase()) == tune
    }
  }
}

test "pins and lifts follow their notes when others are added and removed" {
  var before = typed("C D E F", "1234", "2345").phrase()
  before.set_pin(1, :own(4))
  before.set_pin(3, :edition(:b))
  before.notes[3].is_connected = false
  notes = with_choices_from(before, typed("A3 B C D F", "12124", "12235").phrase()).notes
  expect notes.map(note => note.pin) == [:free, :free, :free, :own(4), :edition(:b)]
  expect notes.map(note => note.is_connected) == [false, true, true, true, false]
}

test "a note that's added to a picked phrase is picked too" {
  var before = typed("C D", "12", "23").phrase()
  before.pick(:edition(:b))
  expect with_choices_from(before, typed("C D E", "123", "2-4").phrase()).picked() == :edition(:b)
}

// The pins after an edit, given the notes and fingers and then her own fingers, as in "--25".
fn pins_after(before: (Str, Str), own: Str, after: (Str, Str)) -> Text {
  var tune = typed(before.0, before.1, before.1).phrase()
  for at, finger in fingering.read(own) {
    if finger is some(chosen) { tune.set_pin(at, :own(chosen)) }
  }

  kept = with_choices_from(tune, typed(after.0, after.1, after.1).phrase())
  kept.notes.map(note => if note.pin is :own(finger) { "{finger}" } else { "-" }).join("")
}

test "correcting an octave keeps the pins on the notes that move with it" {
  expect pins_after(("D4 E F G", "1234"), "--25", ("D5 E F G", "1234")) == "--25"
  expect pins_after(("D4 E F G", "1234"), "--25", ("C5 D E F G", "12345")) == "---25"
}

test "a pin doesn't jump to the note that a corrected octave has put on its old key" {
  scale = "D E F G A B C D E"
  expect pins_after(("C4 {scale}", "1231234123"), "--------4-", ("C5 {scale}", "1231234123"))
    == "--------4-"
  expect pins_after(("C4 {scale}", "1231234123"), "--------4-", ("C5 {scale} F", "12312341234"))
    == "--------4--"
}

test "correcting a pinned note's letter, sharp or printed fingers keeps its pin" {
  expect pins_after(("D E F G", "1234"), "--4-", ("D E F# G", "1234")) == "--4-"
  expect pins_after(("D E A G", "1234"), "--4-", ("D E F G", "1234")) == "--4-"
  expect pins_after(("D E A G", "1234"), "--4-", ("E F G", "234")) == "-4-"
  expect pins_after(("D E F G", "1234"), "--4-", ("D E F G", "2312")) == "--4-"
}

test "replacing a note doesn't move a pin to it from a neighbour that's the same" {
  expect pins_after(("C C D", "112"), "--3", ("C D D", "122")) == "--3"
  expect pins_after(("C D D", "122"), "3--", ("C C D", "112")) == "3--"
}

test "a pin isn't passed to a different note, when its own is replaced or removed" {
  expect pins_after(("C D E", "123"), "-4-", ("C G E", "153")) == "---"
  expect pins_after(("C4 C5 D", "151"), "2--", ("C5 D", "51")) == "--"
  expect pins_after(("C4 C5 D", "111"), "2--", ("C5 D", "11")) == "--"
  expect pins_after(("G G G", "321"), "4--", ("G G", "21")) == "--"
}

test "notes with no printed finger aren't taken for each other when they all move along" {
  expect pins_after(("C D E F G", "1----"), "---1-", ("D E F G A", "1----")) == "--1--"
  expect pins_after(("C D E F G", "1----"), "---1-", ("B C D E F", "1----")) == "----1"
  expect pins_after(("C D E F G", "1----"), "---1-", ("C D E G A", "1----")) == "-----"
  expect pins_after(("C D E F G", "1----"), "---1-", ("C B A B A", "1----")) == "-----"
}

test "a note with no printed finger keeps its pin through a correction" {
  expect pins_after(("D E A G", "1---"), "--4-", ("D E F G", "1---")) == "--4-"
  expect pins_after(("D E A G", "1---"), "--4-", ("C D E F G", "1----")) == "---4-"
  expect pins_after(("D E F", "-2-"), "3-4", ("C E G", "-2-")) == "3-4"
  expect pins_after(("D E F G", "1234"), "--4-", ("C D E F G", "1----")) == "---4-"
}

test "of two notes on one key, the one with no printed finger is told from the other" {
  expect pins_after(("C G G", "15-"), "--4", ("C G", "1-")) == "-4"
  expect pins_after(("C G G", "15-"), "--4", ("C G", "15")) == "--"
}

// Where her pin on note `at` is after an edit, in phrases with a printed finger on just the first.
fn moved(before: Str, at: Int, after: Str) -> List<Int> {
  tunes = [before, after].map(notes => {
    count = typed(notes, "", "").melody_so_far().pitches.size
    typed(notes, "1" + "-".repeat(count - 1), "").phrase()
  })

  var pinned = copy tunes[0]
  pinned.set_pin(at, :own(5))
  places_pinned(with_choices_from(pinned, tunes[1]))
}

test "lengths tell two notes apart before bar lines do, and printed fingers before either" {
  expect moved("C4 | G/2 E", 1, "C4 | G/4 G/2 E") == [2]
  expect moved("C4 | G/2 E", 1, "C4 G/2 | G/4 E") == [1]
  expect moved("C4 G/4. E", 1, "C4 G/4 G/4. E") == [2]
  expect pins_after(("C G/2", "15"), "-4", ("C G/4 G/2", "15-")) == "-4-"
}

test "a note whose length or bar lines alone are corrected keeps its pin" {
  expect moved("C4 G/4 G/2 G/4", 2, "C4 G/2 G/4 G/4") == [2]
  expect moved("C4 G | G G", 2, "C4 G G | G") == [2]
  expect moved("C4 G/2 E", 1, "C4 D G/8 E") == [2]
}

test "a bar line tells which of two notes has become a rest, or has taken a rest's place" {
  expect moved("C4 | G G | E", 2, "C4 | r G | E") == [1]
  expect moved("C4 G G | E", 1, "C4 r G | E") == []
  expect moved("C4 G G | E", 1, "C4 G r | E") == [1]
  expect moved("C4 | r G | E", 1, "C4 | G G | E") == [2]
  expect moved("C4 G r | G E", 2, "C4 r | G E") == [1]
}

test "a pin stays put when the same note comes again after it, at the end of its bar or phrase" {
  expect moved("C4 D E F |", 3, "C4 D E F G F |") == [3]
  expect moved("C4 D | E F", 3, "C4 D | E F | E F") == [3]
  expect moved("C4 | G/1", 1, "C4 | G/1 | G/1") == [1]
  expect moved("C4 | G/1 | G/1", 2, "C4 | G/1") == []
}

// Part of a scale, with a finger printed only on its first note.
fn scale_from(first: Int, end: Int) -> Phrase {
  letters = Letter.all[first..end].map(letter => "{letter.name}4").join(" ")
  typed(letters, "1" + "-".repeat(end - first - 1), "").phrase()
}

test "pins and lifts follow their notes in a scale, however its ends are moved" {
  (first, end, new_first, new_end) = (each(0..3), each(5..=7), each(0..3), each(5..=7))
  var before = scale_from(first, end)
  for at in first..end { before.set_pin(at - first, :own(at % 5 + 1)) }
  before.notes[3 - first].is_connected = false
  for i, note in with_choices_from(before, scale_from(new_first, new_end)).notes {
    at = new_first + i
    pin: Pin = if first <= at < end { :own(at % 5 + 1) } else { :free }
    expect note.pin == pin and note.is_connected == (i > 0 and at != 3)
  }
}

test "a lift, and a connection across a rest, outlast a corrected octave" {
  var before = typed("C4 D r E F", "1234", "1234").phrase()
  before.notes[1].is_connected = false
  before.notes[2].is_connected = true
  kept = with_choices_from(before, typed("C5 D r E r F", "1234", "1234").phrase())
  expect kept.notes.map(note => note.is_connected) == [false, false, true, false]
}

test "a lift that only came from a rest goes with it" {
  after = typed("C D", "12", "12").phrase()
  expect with_choices_from(typed("C r D", "12", "12").phrase(), after) == after
}

test "her lift on a note that comes to start its phrase waits there, unless the phrase is connected" {
  var whole = typed("C D E", "123", "").phrase()
  whole.set_connected(1, false)
  cut = with_choices_from(whole, typed("D E", "23", "").phrase())
  expect choices_lost(whole, cut) == []
  expect with_choices_from(cut, typed("C D E", "123", "").phrase()) == whole

  // The form takes it away. That's worth saying only if the form didn't show it.
  connected = Draft { ..typed("D E", "23", ""), is_connected: true }.phrase()
  expect with_choices_from(whole, connected) == connected and choices_lost(whole, connected) == [1]
  expect with_choices_from(cut, connected) == connected and choices_lost(cut, connected) == []
}

test "a lift that's put before a phrase stays before the phrase" {
  var before = Draft { ..typed("D E", "23", ""), is_connected: true }.phrase()
  before.set_connected(0, false)
  after = typed("C D E", "123", "").phrase()
  expect with_choices_from(before, after) == after and choices_lost(before, after) == []
}

fn lost_by(before: Phrase, notes: Str, a: Str, b: Str) -> List<Int> {
  choices_lost(before, with_choices_from(before, typed(notes, a, b).phrase()))
}

test "a pin or a lift is reported lost just when its note or its edition goes" {
  var before = typed("C D E F", "1234", "2345").phrase()
  before.set_pin(1, :own(4))
  before.set_pin(2, :edition(:b))
  before.notes[3].is_connected = false
  expect lost_by(before, "D5 E r F", "234", "345") == []
  expect lost_by(before, "C E F", "134", "245") == [1]
  expect lost_by(before, "C D E F", "1234", "23-5") == []
  expect lost_by(before, "C D E F", "1234", "----") == [2]
  expect lost_by(before, "C D E", "123", "234") == [3]
}

test "of two notes that are just the same, it's the later that's taken to be removed" {
  var before = typed("G G", "11", "22").phrase()
  before.set_pin(0, :own(3))
  before.set_pin(1, :own(4))
  expect lost_by(before, "G", "1", "2") == [1]
}

test "a note can leave a picked phrase without a report, unless it has her own finger" {
  var before = typed("C D E", "123", "234").phrase()
  before.pick(:edition(:b))
  before.set_pin(2, :own(5))
  expect lost_by(before, "C", "1", "2") == [2]
}

// No two of these notes have the same printed fingers, so there's just one right answer.
test "whichever notes are removed, the rest keep their pins in any octave" (
  drawn: [(Letter, Pin, Bool); 12],
  octave: Octave,
) {
  var notes = List<WrittenNote>(), left = List<WrittenNote>()
  for at, (letter, pin, stays) in drawn {
    note = WrittenNote { pitch: Pitch { letter, octave: 4 }, a: at / 5 + 1, b: at % 5 + 1, pin }
    notes.push(note)
    if stays or at == 5 {
      left.push(WrittenNote { ..note, pitch: Pitch { letter, octave } })
    }
  }

  retyped = in_crotchets(left.map(note => WrittenNote { ..note, pin: :free }))
  expect with_choices_from(in_crotchets(notes), retyped).notes == left
}

// A note that's easily taken for its neighbours, and whether a bar line comes before it.
data Lookalike { is_g: Bool, is_minim: Bool, starts_bar: Bool }

// These notes between a C and an E, less the one that's `left_out`. Its bar line stays.
fn phrase_of(notes: [Lookalike], ending: Str, left_out: Int?) -> Phrase {
  var words: List<Text> = ["C4"], fingers = "1-"
  for at, note in notes {
    if note.starts_bar { words.push("|") }
    if at == left_out { continue }
    words.push((if note.is_g { "G4" } else { "A4" }) + (if note.is_minim { "/2" } else { "/4" }))
    fingers.add("-")
  }

  typed("{words.join(" ")} {ending}", fingers, "").phrase()
}

fn places_pinned(tune: Phrase) -> List<Int> {
  List.filled_by(tune.notes.size, at => Int(at)).filter(at => tune.notes[at].pin != :free)
}

test "whichever note comes or goes, no pin moves, but to the earlier of two that nothing tells apart" (
  notes: [Lookalike; 5],
) {
  (ending, chosen) = (each("E4/4", "| E4/4"), each(0..5))
  (longer, shorter) = (phrase_of(notes, ending, none), phrase_of(notes, ending, chosen))
  var extra = chosen + 1
  for other in chosen..5 {
    same = phrase_of(notes, ending, other)
    if same.notes == shorter.notes and same.rhythm == shorter.rhythm { extra = other + 1 }
  }

  for at in 0..longer.notes.size {
    var pinned = copy longer
    pinned.set_pin(at, :own(5))
    kept = with_choices_from(pinned, shorter)
    if at == extra {
      expect places_pinned(kept) == [] and choices_lost(pinned, kept) == [at]
    } else {
      expect places_pinned(kept) == [if at < extra { at } else { at - 1 }]
      expect places_pinned(with_choices_from(kept, longer)) == [at]
    }
  }
}

test "any phrase can be opened and saved, with every pin and lift as it was" (
  drawn: List<(Note, Bool)>,
) {
  var notes = List<WrittenNote>(), symbols = List<Symbol>()
  for (note, follows_rest) in drawn {
    // The form refuses a note that's off the piano.
    if not is_on_piano(note.pitch.key()) { continue }
    if follows_rest { symbols.push(:rest(Length {})) }
    symbols.push(:note(Length {}))
    notes.push(as_written(note))
  }

  if not can_be_fingered(notes) { return }
  tune = Phrase { notes, rhythm: symbols }
  kept = with_choices_from(tune, Draft.of(tune).phrase())
  expect kept == tune and choices_lost(tune, kept) == []
}

test "a pin on the only note that an edition numbers is missed when that note goes" {
  var before = typed("C D E F", "1234", "2---").phrase()
  before.set_pin(0, :edition(:b))
  expect lost_by(before, "D E F", "234", "---") == [0]
}

test "a note of a picked phrase is reported if it has to take the other edition's finger" {
  var before = typed("C D E", "123", "234").phrase()
  before.pick(:edition(:b))
  expect lost_by(before, "C D E", "123", "2-4") == []
  expect lost_by(before, "C D E", "123", "---") == [0, 1, 2]
}

// The teacher's work on the notes from C to F. A toggle is an edit that adds or removes something.
type Work = lift(Step) | connect(Step) | toggle_rest(Step) | toggle_note(Step)
type Step = Int where 0 <= it < 4

// What she has done at one of those notes. The rest comes before it.
data Slot { is_typed: Bool = true, has_rest: Bool = false, has_her_lift: Bool = false }

fn steps_typed(slots: [Slot]) -> List<Int> {
  List.filled_by(slots.size, step => Int(step)).filter(step => slots[step].is_typed)
}

// The phrase ends on a G. No two notes have the same letter or finger, so none is mistaken.
fn phrase_from(slots: [Slot]) -> Phrase {
  steps = steps_typed(slots)
  notes =
    steps.map(step => (if slots[step].has_rest { "r " } else { "" }) + "{Letter.all[step].name}4")
  typed("{notes.join(" ")} G4", "{steps.map(step => "{step + 1}").join("")}5", "").phrase()
}

test "through any edits her lift stays until she removes it, or is reported as its note goes" (
  all_work: [Work; 12],
) {
  var slots = List.filled(4, Slot {})
  var passage = Sheet { hand: child, phrases: [phrase_from(slots)] }
  for work in all_work {
    match work {
      :lift(step) | :connect(step) => {
        // The panel's box changes what it shows, and is off for the first note.
        at = steps_typed(slots).find(step) else continue
        if at == 0 or passage.phrases[0].notes[at].is_connected != (work is :lift(_)) { continue }
        passage.set_connected(at, work is :connect(_))
        slots[step].has_her_lift = work is :lift(_)
      }
      :toggle_rest(step) | :toggle_note(step) => {
        (before, steps, earlier) = (copy passage.phrases[0], steps_typed(slots), slots[step])
        if work is :toggle_rest(_) {
          slots[step].has_rest = not earlier.has_rest
        } else {
          slots[step] = Slot { is_typed: not earlier.is_typed }
        }

        kept = with_choices_from(before, phrase_from(slots))
        lost = choices_lost(before, kept).map(at => steps[at])
        for other in steps {
          if slots[other].has_her_lift { expect not lost.has(other) }
        }

        if earlier.has_her_lift and not slots[step].is_typed { expect lost.has(step) }
        passage.phrases[0] = json.decode<Phrase>(json.encode(kept))
      }
    }

    for at, step in steps_typed(slots) {
      slot = slots[step]
      is_connected = passage.phrases[0].notes[at].is_connected
      if slot.has_her_lift { expect not is_connected }
      if at > 0 and not slot.has_her_lift and not slot.has_rest { expect is_connected }
    }
  }
}
