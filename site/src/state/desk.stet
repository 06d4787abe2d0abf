// The sheet that's open, and all that follows from it.
import ../lesson/examples
import ../rules/moves { Move }
import ../rules/plan { combine, move_between }

pub var sheet = examples.minuet()
pub live notes = @sheet.notes()
pub live combined = combine(@sheet.hand, @notes)

// How the combined fingering gets to a note from the one before.
pub fn move_to(at: Int) -> Move {
  if not (0 < at < @notes.size) { return :lift }
  (first, second) = (@combined.choices[at - 1].finger, @combined.choices[at].finger)
  move_between(@sheet.hand, @notes[at - 1], first, @notes[at], second)
}
