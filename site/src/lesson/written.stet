// A note as it's typed and saved. It has only the fingers that the editions print.
import json { Json }
import ../music/pitch { Pitch }
import ../rules/hand { Finger }
import ../rules/note { Pin }
import ../rules/tracks { Edition }

pub data WrittenNote {
  pitch: Pitch,
  a: Finger?,
  b: Finger?,
  pin: Pin = :free,
  // This is false if the hand lifts before the note.
  is_connected: Bool = true,
}

pub WrittenNote is Json

pub fn WrittenNote.printed(self, edition: Edition) -> Finger? {
  if edition == :a { @a } else { @b }
}

pub fn WrittenNote.is_blank(self) -> Bool { @a is none and @b is none }

// An edition that prints any finger in a phrase has one for every note there, printed or implied.
pub fn is_numbered(notes: [WrittenNote], edition: Edition) -> Bool {
  notes.any(note => note.printed(edition) is not none)
}

// Every note can be given a finger, and every pin has one to hold.
pub fn can_be_fingered(notes: [WrittenNote]) -> Bool {
  (in_a, in_b) = (is_numbered(notes, :a), is_numbered(notes, :b))
  (in_a or in_b)
    and notes.all(note => (in_a or note.pin != :edition(:a)) and (in_b or note.pin != :edition(:b)))
}
