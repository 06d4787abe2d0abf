// Which note is which after an edit, as it shows in where her pins end up.
import random
import ../music/pitch { Letter, Octave, Pitch }
import ../rules/note { Pin }
import ../samples { in_crotchets, typed }
import ./fingering
import ./revision { choices_lost, with_choices_from }

// The pins after an edit, given the notes and fingers and then her own fingers, as in "--25".
fn pins_after(before: (Str, Str), own: Str, after: (Str, Str)) -> Text {
  var tune = typed(before.0, before.1, before.1).phrase()
  for at, finger in fingering.read(own) {
    if finger is some(chosen) { tune.set_pin(at, :own(chosen)) }
  }

  kept = with_choices_from(tune, typed(after.0, after.1, after.1).phrase())
  kept.notes.map(note => if note.pin is :own(finger) { "{finger}" } else { "-" }).join("")
}

test "correcting an octave keeps the pins on the notes that move with it" {
  expect pins_after(("D4 E F G", "1234"), "--25", ("D5 E F G", "1234")) == "--25"
  expect pins_after(("D4 E F G", "1234"), "--25", ("C5 D E F G", "12345")) == "---25"
}

test "a pin doesn't jump to the note that a corrected octave has put on its old key" {
  scale = "D E F G A B C D E"
  expect pins_after(("C4 {scale}", "1231234123"), "--------4-", ("C5 {scale}", "1231234123"))
    == "--------4-"
  expect pins_after(("C4 {scale}", "1231234123"), "--------4-", ("C5 {scale} F", "12312341234"))
    == "--------4--"
}

test "correcting a pinned note's letter, sharp or printed fingers keeps its pin" {
  expect pins_after(("D E F G", "1234"), "--4-", ("D E F# G", "1234")) == "--4-"
  expect pins_after(("D E A G", "1234"), "--4-", ("D E F G", "1234")) == "--4-"
  expect pins_after(("D E A G", "1234"), "--4-", ("E F G", "234")) == "-4-"
  expect pins_after(("D E F G", "1234"), "--4-", ("D E F G", "2312")) == "--4-"
}

test "replacing a note doesn't move a pin to it from a neighbour that's the same" {
  expect pins_after(("C C D", "112"), "--3", ("C D D", "122")) == "--3"
  expect pins_after(("C D D", "122"), "3--", ("C C D", "112")) == "3--"
}

test "a pin isn't passed to a different note, when its own is replaced or removed" {
  expect pins_after(("C D E", "123"), "-4-", ("C G E", "153")) == "---"
  expect pins_after(("C4 C5 D", "151"), "2--", ("C5 D", "51")) == "--"
  expect pins_after(("C4 C5 D", "111"), "2--", ("C5 D", "11")) == "--"
  expect pins_after(("G G G", "321"), "4--", ("G G", "21")) == "--"
}

test "notes with no printed finger aren't taken for each other when they all move along" {
  expect pins_after(("C D E F G", "1----"), "---1-", ("D E F G A", "1----")) == "--1--"
  expect pins_after(("C D E F G", "1----"), "---1-", ("B C D E F", "1----")) == "----1"
  expect pins_after(("C D E F G", "1----"), "---1-", ("C D E G A", "1----")) == "-----"
  expect pins_after(("C D E F G", "1----"), "---1-", ("C B A B A", "1----")) == "-----"
}

test "a note with no printed finger keeps its pin through a correction" {
  expect pins_after(("D E A G", "1---"), "--4-", ("D E F G", "1---")) == "--4-"
  expect pins_after(("D E A G", "1---"), "--4-", ("C D E F G", "1----")) == "---4-"
  expect pins_after(("D E F", "-2-"), "3-4", ("C E G", "-2-")) == "3-4"
  expect pins_after(("D E F G", "1234"), "--4-", ("C D E F G", "1----")) == "---4-"
}

test "of two notes on one key, the one with no printed finger is told from the other" {
  expect pins_after(("C G G", "15-"), "--4", ("C G", "1-")) == "-4"
  expect pins_after(("C G G", "15-"), "--4", ("C G", "15")) == "--"
}

test "lengths tell two notes apart before bar lines do, and printed fingers before either" {
  expect pins_after(("C4 | G/2 E", "1--"), "-5-", ("C4 | G/4 G/2 E", "1---")) == "--5-"
  expect pins_after(("C4 | G/2 E", "1--"), "-5-", ("C4 G/2 | G/4 E", "1---")) == "-5--"
  expect pins_after(("C4 G/4. E", "1--"), "-5-", ("C4 G/4 G/4. E", "1---")) == "--5-"
  expect pins_after(("C G/2", "15"), "-4", ("C G/4 G/2", "15-")) == "-4-"
}

test "a note whose length or bar lines alone are corrected keeps its pin" {
  expect pins_after(("C4 G/4 G/2 G/4", "1---"), "--5-", ("C4 G/2 G/4 G/4", "1---")) == "--5-"
  expect pins_after(("C4 G | G G", "1---"), "--5-", ("C4 G G | G", "1---")) == "--5-"
  expect pins_after(("C4 G/2 E", "1--"), "-5-", ("C4 D G/8 E", "1---")) == "--5-"
}

test "a bar line tells which of two notes has become a rest, or has taken a rest's place" {
  expect pins_after(("C4 | G G | E", "1---"), "--5-", ("C4 | r G | E", "1--")) == "-5-"
  expect pins_after(("C4 G G | E", "1---"), "-5--", ("C4 r G | E", "1--")) == "---"
  expect pins_after(("C4 G G | E", "1---"), "-5--", ("C4 G r | E", "1--")) == "-5-"
  expect pins_after(("C4 | r G | E", "1--"), "-5-", ("C4 | G G | E", "1---")) == "--5-"
  expect pins_after(("C4 G r | G E", "1---"), "--5-", ("C4 r | G E", "1--")) == "-5-"
}

test "a pin stays put when the same note comes again after it, at the end of its bar or phrase" {
  expect pins_after(("C4 D E F |", "1---"), "---5", ("C4 D E F G F |", "1-----")) == "---5--"
  expect pins_after(("C4 D | E F", "1---"), "---5", ("C4 D | E F | E F", "1-----")) == "---5--"
  expect pins_after(("C4 | G/1", "1-"), "-5", ("C4 | G/1 | G/1", "1--")) == "-5-"
  expect pins_after(("C4 | G/1 | G/1", "1--"), "--5", ("C4 | G/1", "1-")) == "--"
}

// Part of a scale, with a finger printed only on its first note.
fn scale_from(first: Int, end: Int) -> Phrase {
  letters = Letter.all[first..end].map(letter => "{letter.name}4").join(" ")
  typed(letters, "1" + "-".repeat(end - first - 1), "").phrase()
}

test "pins and lifts follow their notes in a scale, however its ends are moved" {
  (first, end, new_first, new_end) = (each(0..3), each(5..=7), each(0..3), each(5..=7))
  var before = scale_from(first, end)
  for at in first..end { before.set_pin(at - first, :own(at % 5 + 1)) }
  before.notes[3 - first].is_connected = false
  for i, note in with_choices_from(before, scale_from(new_first, new_end)).notes {
    at = new_first + i
    pin: Pin = if first <= at < end { :own(at % 5 + 1) } else { :free }
    expect note.pin == pin and note.is_connected == (i > 0 and at != 3)
  }
}

test "of two notes that are just the same, it's the later that's taken to be removed" {
  var before = typed("G G", "11", "22").phrase()
  before.set_pin(0, :own(3))
  before.set_pin(1, :own(4))
  expect choices_lost(before, with_choices_from(before, typed("G", "1", "2").phrase())) == [1]
}

// No two of these notes have the same printed fingers, so there's just one right answer.
test "whichever notes are removed, the rest keep their pins in any octave" (
  drawn: [(Letter, Pin, Bool); 12],
  octave: Octave,
) {
  var notes = List<WrittenNote>(), left = List<WrittenNote>()
  for at, (letter, pin, stays) in drawn {
    note = WrittenNote { pitch: Pitch { letter, octave: 4 }, a: at / 5 + 1, b: at % 5 + 1, pin }
    notes.push(note)
    if stays or at == 5 {
      left.push(WrittenNote { ..note, pitch: Pitch { letter, octave } })
    }
  }

  retyped = in_crotchets(left.map(note => WrittenNote { ..note, pin: :free }))
  expect with_choices_from(in_crotchets(notes), retyped).notes == left
}

// A note that's easily taken for its neighbours, and whether a bar line comes before it.
data Lookalike { is_g: Bool, is_minim: Bool, starts_bar: Bool }

// These notes between a C and an E, less the one that's `left_out`. Its bar line stays.
fn phrase_of(notes: [Lookalike], ending: Str, left_out: Int?) -> Phrase {
  var words: List<Text> = ["C4"], fingers = "1-"
  for at, note in notes {
    if note.starts_bar { words.push("|") }
    if at == left_out { continue }
    words.push((if note.is_g { "G4" } else { "A4" }) + (if note.is_minim { "/2" } else { "/4" }))
    fingers.add("-")
  }

  typed("{words.join(" ")} {ending}", fingers, "").phrase()
}

fn places_pinned(tune: Phrase) -> List<Int> {
  List.filled_by(tune.notes.size, at => Int(at)).filter(at => tune.notes[at].pin != :free)
}

test "whichever note comes or goes, no pin moves, but to the earlier of two that nothing tells apart" (
  notes: [Lookalike; 5],
) {
  (ending, chosen) = (each("E4/4", "| E4/4"), each(0..5))
  (longer, shorter) = (phrase_of(notes, ending, none), phrase_of(notes, ending, chosen))
  var extra = chosen + 1
  for other in chosen..5 {
    same = phrase_of(notes, ending, other)
    if same.notes == shorter.notes and same.rhythm == shorter.rhythm { extra = other + 1 }
  }

  for at in 0..longer.notes.size {
    var pinned = copy longer
    pinned.set_pin(at, :own(5))
    kept = with_choices_from(pinned, shorter)
    if at == extra {
      expect places_pinned(kept) == [] and choices_lost(pinned, kept) == [at]
    } else {
      expect places_pinned(kept) == [if at < extra { at } else { at - 1 }]
      expect places_pinned(with_choices_from(kept, longer)) == [at]
    }
  }
}

// The rest is a slow model of README.md's three steps, which tries every pairing.

// A note as it's typed, with the words on each side. Those are "n" for a note, and "" for none.
data Word { pitch: Text, length: Text, finger: Text, left: Text, right: Text }

// Up to five notes that are easily mistaken, of which the first has a printed finger.
fn draw_words(edit dice: random.Rng) -> (Phrase, List<Word>) {
  (gaps, pitches) = (["n", "n", "|", "r"], ["G4", "G4", "G5", "A4", "B4"])
  var words = List<Word>(), left = ["", "|", "r"][dice.below(3)], text = Text(left)
  size = 1 + dice.below(5)
  for at in 0..size {
    right = if at == size - 1 { ["", "|", "r"][dice.below(3)] } else { gaps[dice.below(4)] }
    (pitch, length) = (pitches[dice.below(5)], ["/4", "/2"][dice.below(2)])
    finger = ["1", "2", "-", "-", "-"][dice.below(if at == 0 { 2 } else { 5 })]
    words.push(Word { pitch, length, finger, left, right })
    text.add(" {pitch}{length} {right.replace("n", "")}")
    left = right
  }

  (typed(text, words.map(word => word.finger).join(""), "").phrase(), words)
}

fn looks_the_same(one: Word, other: Word) -> Bool {
  one.pitch[0] == other.pitch[0] or (one.finger != "-" and one.finger == other.finger)
}

fn worth_of(one: Word, other: Word) -> (Int, Int, Int) {
  if not looks_the_same(one, other) { return (1, 0, 0) }
  same_letter = one.pitch[0] == other.pitch[0]
  signs = [
    (8, same_letter),
    (6, one.finger != "-" and one.finger == other.finger),
    (1, one.pitch == other.pitch),
    (1, same_letter and one.finger == "-" and other.finger == "-"),
  ]
  sides = [
    (one.left == "|") == (other.left == "|"),
    (one.right == "|") == (other.right == "|")
      or one.right == ""
      or other.right == ""
      or (one.left == other.left and one.left != "|"),
  ]
  points = 1 + signs.sum(((worth, holds)) => if holds { worth } else { 0 })
  (points, if one.length == other.length { 1 } else { 0 }, sides.count(is_alike => is_alike))
}

// Those that pair the notes soonest come first.
fn every_pairing(was: Int, before: Int, now: Int, after: Int) -> List<List<(Int, Int)>> {
  if was == before or now == after { return [[]] }
  every_pairing(was + 1, before, now + 1, after).map(rest => [(was, now)] + rest)
    + every_pairing(was + 1, before, now, after)
    + every_pairing(was, before, now + 1, after)
}

fn model_origins(before: [Word], after: [Word]) -> List<Int?> {
  places = List.filled_by(after.size, at => Int(at))
  if before.size == after.size and places.all(at => looks_the_same(before[at], after[at])) {
    return places.map(at => some(at))
  }

  best = every_pairing(0, before.size, 0, after.size).min_by(pairs => {
    worths = pairs.map(((was, now)) => worth_of(before[was], after[now]))
    (-worths.sum(it => it.0), -worths.sum(it => it.1), -worths.sum(it => it.2))
  })

  pairs = best else panic("there's always a pairing")
  known = pairs.filter(((was, now)) => looks_the_same(before[was], after[now]))
    + [(-1, -1), (before.size, after.size)]
  var found: List<Int?> = List.filled(after.size, none)
  for (was, now) in pairs {
    has_no_finger = before[was].finger == "-" and after[now].finger == "-"
    has_same_neighbours = known.has((was - 1, now - 1)) and known.has((was + 1, now + 1))
    if known.has((was, now)) or (has_no_finger and has_same_neighbours) { found[now] = was }
  }

  found
}

test "which note is which is what trying every pairing finds" (seed: u64) {
  var dice = random.new(seed)
  for _ in 0..20 {
    (original, before) = draw_words(edit dice)
    (edited, after) = draw_words(edit dice)
    expect origins(original, edited) == model_origins(before, after)
  }
}
