// A note before its blanks are filled. A WrittenNote becomes one of these once its phrase says
// which editions are numbered, and implied.stet then makes that into a Note.
import ../music/pitch { Pitch }
import ./hand { Finger }
import ./note { Note, Pin }
import ./tracks { Edition }

// What an edition has on a note. A blank is `unnumbered` if it prints nothing in the whole phrase.
pub type Print = printed(Finger) | blank | unnumbered

pub data UnfilledNote { pitch: Pitch, a: Print, b: Print, pin: Pin, is_connected: Bool }
  where (a != :unnumbered or b != :unnumbered)
    and (pin != :edition(:a) or a != :unnumbered)
    and (pin != :edition(:b) or b != :unnumbered)

pub fn UnfilledNote.print_in(self, edition: Edition) -> Print {
  if edition == :a { @a } else { @b }
}

pub spec fn fits(print: Print, finger: Finger?) -> Bool {
  match print {
    :printed(printed) => finger == printed
    :blank => finger is not none
    :unnumbered => finger is none
  }
}

// The note is this one with some finger on each blank, and just those fingers count as implied.
pub spec fn UnfilledNote.is_filled_as(self, note: Note) -> Bool {
  (note.pitch, note.pin, note.is_connected) == (@pitch, @pin, @is_connected)
    and (every edition: Edition {
      fits(@print_in(edition), note.finger_in(edition))
        and note.is_implied_in(edition) == (@print_in(edition) == :blank)
    })
}

pub table print_of(printed: Finger?, is_numbered: Bool) -> Print {
  some(finger) | _     => :printed(finger)
  none         | true  => :blank
  none         | false => :unnumbered
}

// Forgets a note's implied fingers, so that they can be worked out again after a change.
pub fn without_implied_fingers(note: Note) -> UnfilledNote {
  claim result.is_filled_as(note)

  UnfilledNote {
    pitch: note.pitch,
    a: print_of(note.printed(:a), note.a is not none),
    b: print_of(note.printed(:b), note.b is not none),
    pin: note.pin,
    is_connected: note.is_connected,
  }
}
