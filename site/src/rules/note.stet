// A note, with what the editions and the teacher say about its finger.
import ../music/pitch { Pitch }
import ./hand { Finger }
import ./moves { Touch }
import ./tracks { Edition }

pub type Pin = free | edition(Edition) | own(Finger)

// `a` and `b` are the editions' fingers, whether they're printed or implied. This is never saved.
pub data Note {
  pitch: Pitch,
  a: Finger?,
  b: Finger?,
  pin: Pin = :free,
  // This is false if the hand lifts before the note.
  is_connected: Bool = true,
  is_a_implied: Bool = false,
  is_b_implied: Bool = false,
}
  where (a is not none or b is not none)
    and (pin != :edition(:a) or a is not none)
    and (pin != :edition(:b) or b is not none)
    and (not is_a_implied or a is not none)
    and (not is_b_implied or b is not none)

pub type Source = edition(Edition) | own

// The one finger that a note gets.
pub data Choice { finger: Finger, source: Source }

pub fn Note.finger_in(self, edition: Edition) -> Finger? {
  if edition == :a { @a } else { @b }
}

pub fn Note.is_implied_in(self, edition: Edition) -> Bool {
  if edition == :a { @is_a_implied } else { @is_b_implied }
}

pub fn Note.printed(self, edition: Edition) -> Finger? {
  if @is_implied_in(edition) { none } else { @finger_in(edition) }
}

pub fn Note.is_shared(self) -> Bool { @a == @b }

pub fn Note.touch(self, finger: Finger) -> Touch { Touch { key: @pitch.key(), finger } }

// The finger really is from where the choice says, and a pinned note has what was pinned.
pub spec fn Note.allows(self, choice: Choice) -> Bool {
  match choice.source {
    :own => @pin == :own(choice.finger)
    :edition(:a) => @a == choice.finger and (@pin == :free or @pin == :edition(:a))
    :edition(:b) => @b == choice.finger and (@pin == :free or @pin == :edition(:b))
  }
}

// What the note gets on an edition's track. A pin holds on both tracks, and where one edition is
// blank the other stands in.
pub fn Note.choice(self, track: Edition) -> Choice {
  claim @allows(result)

  wanted = match @pin {
    :own(finger) => return Choice { finger, source: :own }
    :edition(edition) => edition
    :free => track
  }

  edition = if @finger_in(wanted) is none { wanted.other } else { wanted }
  finger = @finger_in(edition) else panic("a note has a finger in one edition at least")
  Choice { finger, source: :edition(edition) }
}

// The finger that the note is pinned to, or none if it's free.
pub fn Note.pinned_finger(self) -> Finger? {
  match @pin {
    :free => none
    :edition(edition) => @finger_in(edition)
    :own(finger) => finger
  }
}

// Whether to show a choice as implied. It isn't if either edition prints that finger here.
pub fn Note.is_implied(self, choice: Choice) -> Bool {
  claim (not result)
    == (choice.source == :own
      or (@a == choice.finger and not @is_a_implied)
      or (@b == choice.finger and not @is_b_implied))

  choice.source != :own and Edition.all.all(edition => @printed(edition) != choice.finger)
}

// A note can't be pinned to an edition that gives it no finger, so that leaves it as it was.
pub fn Note.set_pin(edit self, pin: Pin) {
  spec is_blank =
    (pin == :edition(:a) and old @a is none) or (pin == :edition(:b) and old @b is none)
  claim @pin == if is_blank { old @pin } else { pin }
  claim self == Note { ..old self, pin: @pin }

  if pin is :edition(edition) and @finger_in(edition) is none { return }
  @pin = pin
}
