import json
import ../music/pitch { Letter }
import ../music/rhythm { Length, count_notes }
import ../samples { typed }

fn complaint(notes: Str, a: Str, b: Str) -> (Field, Text)? {
  problem = try typed(notes, a, b).problem()
  (problem.field, problem.message)
}

test "each problem says where it is" {
  expect complaint("r |", "", "") == (:notes, "Type at least one note.")
  expect complaint("C D", "1", "12") == (:fingers(:a), "That’s 1 finger for 2 notes.")
  expect complaint("C D", "12", "123") == (:fingers(:b), "That’s 3 fingers for 2 notes.")
  expect complaint("C D", each("", "--", " | "), each("", "--"))
    == (:fingers(:b), "Give at least one finger in one edition.")
  expect complaint("C D", "16", "12")
    == (:fingers(:a), "“6” isn’t a finger. Use 1 to 5, or - for a blank.")
  expect complaint("C D", "1-", "-3") is none
  expect complaint("C D", "1-", "2-") is none
}

test "an empty field is all blanks, and is empty again when the phrase is edited" {
  tune = typed("C D | E", "", "-2-").phrase()
  expect tune == typed("C D | E", "---", "-2-").phrase()
  expect Draft.of(tune).a == "" and Draft.of(tune).b == "- 2 | -"
}

test "the hand lifts at a rest, and not at a bar line" {
  notes = typed("C | D r | E F", "1234", "1234").phrase().notes
  expect notes.map(note => note.is_connected) == [false, true, false, true]
}

expect typed("C D E/ F", "", "").melody_so_far().pitches.size == 2

// A note as it's typed, or a rest if it has no letter.
data Word { letter: Letter?, octave: MiddleOctave?, length: Length? }

// There are few of these, so that a typed octave is often the one that would be assumed.
type MiddleOctave = Int where 3 <= it <= 5

fn Word.text(self) -> Text {
  var text = "r"
  if @letter is some(letter) {
    text = letter.name.upper_ascii() + (@octave.map(octave => "{octave}") else "")
  }

  if @length is some(length) {
    text.add("/{length.value.number}" + (if length.is_dotted { "." } else { "" }))
  }

  text
}

// This is none if the notes have wandered off the piano.
fn saved(words: [Text]) -> Phrase? {
  notes = words.count(word => not word.starts_with("r"))
  tune = typed(words.join(" "), "1".repeat(notes), "").phrase() catch problem {
    if not problem.message.ends_with("off the end of the piano.") { panic("{problem.message}") }
    return none
  }

  json.try_decode<Phrase>(json.encode(tune)) else panic("a saved phrase can be read")
}

test "Edit shows each octave and length just where it was typed, and the first octave always" (
  first: Letter,
  rest: List<Word>,
) {
  (opening, words) = (Word { letter: first, octave: none, length: none }, rest.map(it => it.text()))
  tune = saved([opening.text()] + words) else return
  expect Draft.of(tune).notes
    == (["{opening.text()}{tune.notes[0].pitch.octave}"] + words).join(" ")
}

test "changing one note in Edit changes no octave or length that was typed on another" (
  drawn: [Word; 6],
  letter: Letter,
  octave: MiddleOctave?,
  length: Length?,
) {
  changed = each(0..7)
  words = [Word { letter: :c, octave: 4, length: none }] + drawn.list()
  before = saved(words.map(word => word.text())) else return
  var shown = Draft.of(before).notes.words().list().map(word => Text(word))
  shown[changed] = Word { letter, octave, length }.text()
  after = saved(shown) else return
  for at, word in words {
    if at == changed { continue }
    if word.length is some(kept) {
      expect after.rhythm[at] == :note(kept) or after.rhythm[at] == :rest(kept)
    }

    if word.letter is not none and word.octave is some(kept) {
      expect after.notes[count_notes(after.rhythm[..at])].pitch.octave == kept
    }
  }
}
