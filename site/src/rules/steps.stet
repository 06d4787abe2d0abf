// What it means for the pupil to play a step, from one note of a passage to the next.
import ./hand { Finger, Hand }
import ./moves { Move, is_in_reach, judge }
import ./note { Choice, Note }

// Whether the pupil can get from one note to the next with these fingers.
pub spec fn can_play(hand: Hand, from: Note, first: Finger, to: Note, second: Finger) -> Bool {
  not to.is_connected or is_in_reach(hand, from.touch(first), to.touch(second))
}

// The same, for the step from note `at` of a whole fingering.
pub spec fn can_take_step(hand: Hand, notes: [Note], choices: [Choice], at: Int) -> Bool {
  0 <= at < notes.size - 1
    and choices.size == notes.size
    and can_play(hand, notes[at], choices[at].finger, notes[at + 1], choices[at + 1].finger)
}

pub fn move_between(hand: Hand, from: Note, first: Finger, to: Note, second: Finger) -> Move {
  claim result.is_playable == can_play(hand, from, first, to, second)

  if to.is_connected { judge(hand, from.touch(first), to.touch(second)) } else { :lift }
}
