// What the printed sheet tells the pupil about lifting her hand.
import ../rules/hand { Hand }
import ../rules/note { Choice, Note }
import ../rules/steps { can_play, move_between }
import ./slurs { Slur, slurs_over }

// The sheet says to lift the hand before each of the notes in `breaks`.
pub type SheetLifts { pub readonly slurs: List<Slur>, pub readonly breaks: List<Int> }
  // It never slurs a step at which it says to lift.
  claim every slur in @slurs {
    every at in @breaks { at <= slur.first or at > slur.last }
  }

pub fn SheetLifts.new(hand: Hand, notes: [Note], choices: [Choice]) -> SheetLifts {
  require choices.size == notes.size

  // It says to lift at each step that's out of reach, and at no other.
  claim every at: Int {
    result.breaks.has(at)
      == (0 < at < notes.size
        and not can_play(
          hand,
          notes[at - 1],
          choices[at - 1].finger,
          notes[at],
          choices[at].finger,
        ))
  }

  // Its slurs stop at those steps, and are otherwise the screen's.
  claim result.slurs == slurs_over(notes, breaks: result.breaks)

  var breaks = List<Int>()
  for at in 1..notes.size {
    move = move_between(hand, notes[at - 1], choices[at - 1].finger, notes[at], choices[at].finger)
    if not move.is_playable { breaks.push(at) }
  }

  SheetLifts { slurs: slurs_over(notes, breaks: breaks), breaks }
}
