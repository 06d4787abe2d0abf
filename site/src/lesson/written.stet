// A note as it's typed and saved. It has only the fingers that the editions print.
import json { Json }
import ../music/pitch { Pitch }
import ../rules/hand { Finger }
import ../rules/note { Note, Pin }
import ../rules/tracks { Edition }
import ../rules/unfilled { UnfilledNote }

pub data WrittenNote {
  pitch: Pitch,
  a: Finger?,
  b: Finger?,
  pin: Pin = :free,
  // This is false if the hand lifts before the note.
  is_connected: Bool = true,
  // The teacher put that lift in, though a rest or the start of the phrase would give one anyway.
  // lifts.stet reads and writes this.
  has_hidden_lift: Bool = false,
}

pub WrittenNote is Json { omits_defaults = true }

pub fn WrittenNote.printed(self, edition: Edition) -> Finger? {
  if edition == :a { @a } else { @b }
}

pub fn WrittenNote.is_blank(self) -> Bool { @a is none and @b is none }

// The note has all that was written, and no other finger.
pub spec fn WrittenNote.is_kept_unfilled(self, note: UnfilledNote) -> Bool {
  (note.pitch, note.pin, note.is_connected) == (@pitch, @pin, @is_connected)
    and (if note.a is :printed(finger) { @a == finger } else { @a is none })
    and (if note.b is :printed(finger) { @b == finger } else { @b is none })
}

// The note has all that was written, and any other finger that it has is known to be implied.
pub spec fn WrittenNote.is_kept_in(self, note: Note) -> Bool {
  (note.pitch, note.pin, note.is_connected) == (@pitch, @pin, @is_connected)
    and (if @a is none {
      note.is_a_implied == (note.a is not none)
    } else {
      note.a == @a and not note.is_a_implied
    })
    and (if @b is none {
      note.is_b_implied == (note.b is not none)
    } else {
      note.b == @b and not note.is_b_implied
    })
}

// An edition that prints any finger in a phrase has one for every note there, printed or implied.
pub fn is_numbered(notes: [WrittenNote], edition: Edition) -> Bool {
  notes.any(note => note.printed(edition) is not none)
}

// Every note can be given a finger, and every pin has one to hold.
pub fn can_be_fingered(notes: [WrittenNote]) -> Bool {
  (in_a, in_b) = (is_numbered(notes, :a), is_numbered(notes, :b))
  (in_a or in_b)
    and notes.all(note => (in_a or note.pin != :edition(:a)) and (in_b or note.pin != :edition(:b)))
}
