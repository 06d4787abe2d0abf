// A phrase while it's being typed.
import ../music/notation { Melody }
import ../music/pitch { Pitch }
import ../music/rhythm { Symbol }
import ../rules/hand { Finger, Side }
import ../rules/tracks { Edition }
import ./fingering
import ./phrase { Phrase }
import ./written { WrittenNote }

pub data Draft {
  // If the first note has no octave, it's taken to be near this one.
  near: Pitch,
  notes: Text = "",
  a: Text = "",
  b: Text = "",
  is_connected: Bool = false,
}

pub type Field = notes | fingers(Edition)
pub data Problem { field: Field, message: Text }

pub fn Draft.of(phrase: Phrase) -> Draft {
  Draft {
    near: phrase.notes[0].pitch,
    notes: notation.write(phrase.melody()),
    a: fingering.write(phrase.notes.map(note => note.a), phrase.rhythm),
    b: fingering.write(phrase.notes.map(note => note.b), phrase.rhythm),
    is_connected: phrase.notes[0].is_connected,
  }
}

// This fails with the first Problem, from the top of the form down.
pub fn Draft.phrase(self) -> Phrase {
  melody = @melody()
  (a, b) = (@fingers(:a, melody), @fingers(:b, melody))
  connected = connections(melody.rhythm)
  var notes = List<WrittenNote>()
  for at, pitch in melody.pitches {
    if a[at] is none and b[at] is none {
      message = "Note {at + 1}, {pitch.name()}, needs a finger in one edition at least."
      fail Problem { field: :fingers(:b), message }
    }

    is_connected = if at == 0 { @is_connected } else { connected[at] }
    notes.push(WrittenNote { pitch, a: a[at], b: b[at], is_connected })
  }

  Phrase { notes, rhythm: melody.rhythm }
}

pub fn Draft.problem(self) -> Problem? {
  _ = @phrase() catch problem { return problem }
  none
}

fn Draft.melody(self) -> Melody {
  melody = notation.read(@notes, @near) catch mistake {
    fail Problem { field: :notes, message: mistake.message() }
  }

  if melody.pitches.is_empty() {
    fail Problem { field: :notes, message: "Type at least one note." }
  }

  melody
}

fn Draft.fingers(self, edition: Edition, melody: Melody) -> List<Finger?> {
  field: Field = :fingers(edition)
  fingers = fingering.read(if edition == :a { @a } else { @b }) catch mistake {
    fail Problem {
      field,
      message: "“{mistake.typed}” isn’t a finger. Use 1 to 5, or - for a blank.",
    }
  }

  if fingers.size != melody.pitches.size {
    (typed, needed) = (fingers.size, melody.pitches.size)
    message =
      "That’s {typed.with_noun("finger", "fingers")} for {needed.with_noun("note", "notes")}."
    fail Problem { field, message }
  }

  fingers
}

// The notes before the first mistake, so that a preview doesn't vanish in the middle of a word.
pub fn Draft.melody_so_far(self) -> Melody {
  tidied = notation.tidy(@notes)
  words = tidied.words().list()
  for count in reverse 1..=words.size {
    return notation.read(words[..count].join(" "), @near) catch _ { continue }
  }

  Melody {}
}

// An edition that can't be read yet, or has no blank that can be filled, is left as it was typed.
pub fn Draft.with_blanks_filled(self, side: Side) -> Draft {
  Draft { ..self, a: @filled(:a, side) else @a, b: @filled(:b, side) else @b }
}

fn Draft.filled(self, edition: Edition, side: Side) -> Text? {
  melody = @melody() catch _ { return none }
  typed = @fingers(edition, melody) catch _ { return none }
  filled = fingering.fill_blanks(typed, melody.pitches, side)
  if filled == typed { none } else { fingering.write(filled, melody.rhythm) }
}

// Until the teacher says otherwise, the hand lifts only before a phrase and at a rest.
pub fn connections(rhythm: [Symbol]) -> List<Bool> {
  var connected = List<Bool>(), is_sounding = false
  for symbol in rhythm {
    if symbol is :note(_) { connected.push(is_sounding) }
    if symbol != :bar { is_sounding = symbol is :note(_) }
  }

  connected
}
