// A phrase while it's being typed.
import ../music/notation { Melody }
import ../music/pitch { Pitch }
import ../music/rhythm { connections }
import ../rules/hand { Finger }
import ../rules/tracks { Edition }
import ./fingering
import ./phrase { Phrase }
import ./written { WrittenNote, is_numbered }

pub data Draft {
  // If the first note has no octave, it's taken to be near this one.
  near: Pitch,
  notes: Text = "",
  a: Text = "",
  b: Text = "",
  is_connected: Bool = false,
}

pub type Field = notes | fingers(Edition)
pub data Problem { field: Field, message: Text }

pub fn Draft.of(phrase: Phrase) -> Draft {
  Draft {
    near: phrase.notes[0].pitch,
    notes: notation.write(phrase.melody()),
    a: typed_fingers(phrase, :a),
    b: typed_fingers(phrase, :b),
    is_connected: phrase.notes[0].is_connected,
  }
}

// An edition that prints nothing has an empty field, which fits however many notes there come to
// be.
fn typed_fingers(phrase: Phrase, edition: Edition) -> Text {
  if not is_numbered(phrase.notes, edition) { return "" }
  fingering.write(phrase.notes.map(note => note.printed(edition)), phrase.rhythm)
}

// This fails with the first Problem, from the top of the form down.
pub fn Draft.phrase(self) -> Phrase {
  melody = @melody()
  (a, b) = (@fingers(:a, melody), @fingers(:b, melody))
  connected = connections(melody.rhythm)
  var notes = List<WrittenNote>()
  for at, pitch in melody.pitches {
    is_connected = if at == 0 { @is_connected } else { connected[at] }
    notes.push(WrittenNote { pitch, a: a[at], b: b[at], is_connected })
  }

  if not is_numbered(notes, :a) and not is_numbered(notes, :b) {
    fail Problem { field: :fingers(:b), message: "Give at least one finger in one edition." }
  }

  Phrase { notes, rhythm: melody.rhythm, restated: melody.restated }
}

pub fn Draft.problem(self) -> Problem? {
  _ = @phrase() catch problem { return problem }
  none
}

fn Draft.melody(self) -> Melody {
  melody = notation.read(@notes, @near) catch mistake {
    fail Problem { field: :notes, message: mistake.message() }
  }

  if melody.pitches.is_empty() {
    fail Problem { field: :notes, message: "Type at least one note." }
  }

  melody
}

fn Draft.fingers(self, edition: Edition, melody: Melody) -> List<Finger?> {
  field: Field = :fingers(edition)
  fingers = fingering.read(if edition == :a { @a } else { @b }) catch mistake {
    fail Problem {
      field,
      message: "“{mistake.typed}” isn’t a finger. Use 1 to 5, or - for a blank.",
    }
  }

  if fingers.is_empty() { return List.filled(melody.pitches.size, none) }
  if fingers.size != melody.pitches.size {
    (typed, needed) = (fingers.size, melody.pitches.size)
    message =
      "That’s {typed.with_noun("finger", "fingers")} for {needed.with_noun("note", "notes")}."
    fail Problem { field, message }
  }

  fingers
}

// The notes before the first mistake, so that a preview doesn't vanish in the middle of a word.
pub fn Draft.melody_so_far(self) -> Melody {
  tidied = notation.tidy(@notes)
  words = tidied.words().list()
  for count in reverse 1..=words.size {
    return notation.read(words[..count].join(" "), @near) catch _ { continue }
  }

  Melody {}
}

// The phrase without any edition that's still half typed, so that the other can be previewed.
pub fn Draft.phrase_so_far(self) -> Phrase? {
  Draft { ..self, a: @if_complete(:a), b: @if_complete(:b) }.phrase() catch _ { return none }
}

fn Draft.if_complete(self, edition: Edition) -> Text {
  _ = @fingers(edition, @melody()) catch _ { return "" }
  if edition == :a { @a } else { @b }
}
