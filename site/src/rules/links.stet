// Lays a passage out as two tracks, and weighs each link from one note to the next.
import ./hand { Hand }
import ./moves { effort_of }
import ./note { Note }
import ./steps { can_play, move_between }
import ./tracks { Blockage, Edition, Link, Step, find_blockages }

pub fn blockages_in(hand: Hand, notes: [Note]) -> List<Blockage> {
  find_blockages(steps_through(hand, notes))
}

pub fn steps_through(hand: Hand, notes: [Note]) -> List<Step> {
  claim result.size == max(notes.size - 1, 0)
  claim every at in 0..result.size {
    every from: Edition {
      every to: Edition {
        result[at].link(from, to).is_open == can_play(
          hand,
          notes[at],
          notes[at].choice(from).finger,
          notes[at + 1],
          notes[at + 1].choice(to).finger,
        )
      }
    }
  }

  List.filled_by(max(notes.size - 1, 0), at => {
    (from, to) = (notes[at], notes[at + 1])
    Step {
      a_to_a: link(hand, from, :a, to, :a),
      a_to_b: link(hand, from, :a, to, :b),
      b_to_a: link(hand, from, :b, to, :a),
      b_to_b: link(hand, from, :b, to, :b),
    }
  })
}

// A change of edition has to earn its place, and more so if no edition prints that move.
const change_effort = 1
const unprinted_effort = 2

// Where the line has to break whatever is done, it's better to break within one edition.
const broken_change_effort = 1000

fn link(hand: Hand, from: Note, from_track: Edition, to: Note, to_track: Edition) -> Link {
  claim result.is_open
    == can_play(hand, from, from.choice(from_track).finger, to, to.choice(to_track).finger)

  (first, second) = (from.choice(from_track), to.choice(to_track))
  move = move_between(hand, from, first.finger, to, second.finger)
  var effort = effort_of(move, from.touch(first.finger), to.touch(second.finger))

  // A change is free where the hand lifts, so that picking one phrase doesn't disturb another.
  if to.is_connected and followed(from, from_track) != followed(to, to_track) {
    effort += if move.is_playable { change_effort } else { broken_change_effort }
    if not from.is_shared() and not to.is_shared() { effort += unprinted_effort }
  }

  Link { is_open: move.is_playable, effort }
}

// A shared finger or the teacher's own leaves the fingering in whichever edition it was.
fn followed(note: Note, track: Edition) -> Edition {
  match note.choice(track).source {
    :edition(edition) if not note.is_shared() => edition
    else => track
  }
}
