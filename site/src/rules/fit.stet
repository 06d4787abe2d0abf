// Chooses a finger for every note, by finding the best route along the two tracks.
import ./hand { Finger, Hand }
import ./links { steps_through }
import ./note { Choice, Note }
import ./route { easiest }
import ./tracks { Edition, find_blockages }

// The fingering with the fewest steps out of reach, then the most `wanted` fingers, and then the
// least effort.
pub fn best_fit(hand: Hand, notes: [Note], wanted: [Finger?]) -> List<Choice> {
  var wanted_tracks = Map<Int, Edition>()
  for at, note in notes {
    (on_a, on_b) = (note.choice(:a).finger == wanted[at], note.choice(:b).finger == wanted[at])
    if on_a != on_b {
      wanted_tracks[at] = if on_a { :a } else { :b }
    }
  }

  steps = steps_through(hand, notes)
  route = easiest(steps, find_blockages(steps), wanted_tracks)
  List.filled_by(notes.size, at => notes[at].choice(route[at]))
}
