// What's hard in a fingering, and where one edition can be left for the other.
import ./hand { Finger, Hand }
import ./moves { Move }
import ./note { Note }
import ./steps { can_play, move_between }
import ./tracks { Edition }

pub table Mark | label: Str {
  beyond       | "Out of reach"
  stretch      | "Stretch"
  crossing     | "Thumb crossing"
  black_key    | "Awkward black key"
}

pub table mark_for(move: Move) -> Mark? {
  :lift or :easy or :squeeze  => none
  :stretch                    => :stretch
  :thumb_under or :over_thumb => :crossing
  :too_wide or :crosses_too_far or :same_finger or :tangled => :beyond
}

claim every move: Move { (mark_for(move) == :beyond) == not move.is_playable }

// Every mark that a fingering earns. A step to or from a blank can't be judged.
pub fn marks_in(hand: Hand, notes: [Note], fingers: [Finger?]) -> List<Mark> {
  var marks = List<Mark>()
  for at, note in notes {
    finger = fingers[at] else continue
    if at > 0 and fingers[at - 1] is some(before) {
      move = move_between(hand, notes[at - 1], before, note, finger)
      if mark_for(move) is some(mark) { marks.push(mark) }
    }

    if note.touch(finger).is_awkward() { marks.push(:black_key) }
  }

  marks
}

pub type Ease = smooth | effortful

// How it feels to play `from` as the other edition has it, and then `to` as this one does.
pub fn crossover(hand: Hand, from: Note, to: Note, edition: Edition) -> Ease? {
  // A crossover is offered just when it's within the pupil's reach.
  claim (result is not none)
    == (from.finger_in(edition.other) is some(first)
      and to.finger_in(edition) is some(second)
      and can_play(hand, from, first, to, second))

  move = move_between(hand, from, try from.finger_in(edition.other), to, try to.finger_in(edition))
  if not move.is_playable { return none }
  if move is :easy | :lift { :smooth } else { :effortful }
}
