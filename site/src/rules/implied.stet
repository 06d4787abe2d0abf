// Works out the fingers that an edition leaves to the player.
import ../music/pitch { Pitch }
import ./hand { Finger, Hand, Side }
import ./moves { Move, Touch, effort_of, judge }
import ./note { Note }
import ./tracks { Edition }

// What an edition has on a note. A blank is `unnumbered` if it prints nothing in the whole phrase.
pub type Print = printed(Finger) | blank | unnumbered

// A note as one edition has it. This holds no pin and nothing of the other edition.
pub data Place { pitch: Pitch, is_connected: Bool, print: Print }

// Each count outweighs any amount of those after it.
data Cost { out_of_reach: Int = 0, crossings: Int = 0, hand_moves: Int = 0, effort: Int = 0 }
Cost is Ordered

fn Cost.plus(self, other: Cost) -> Cost {
  Cost {
    out_of_reach: @out_of_reach + other.out_of_reach,
    crossings: @crossings + other.crossings,
    hand_moves: @hand_moves + other.hand_moves,
    effort: @effort + other.effort,
  }
}

// A finger for a note, and the least that getting there and playing on to the end can cost.
data Way { finger: Finger?, cost: Cost }

// Works out every implied finger afresh, whatever it was.
pub fn with_implied_fingers(hand: Hand, notes: [Note]) -> List<Note> {
  in_a = fill_blanks(hand, line_of(notes, :a))
  in_b = fill_blanks(hand, line_of(notes, :b))
  List.filled_by(notes.size, at => Note { ..notes[at], a: in_a[at], b: in_b[at] })
}

fn line_of(notes: [Note], edition: Edition) -> List<Place> {
  notes.map(note => Place {
    pitch: note.pitch,
    is_connected: note.is_connected,
    print: match note.finger_in(edition) {
      none => :unnumbered
      some(finger) => if note.is_implied_in(edition) { :blank } else { :printed(finger) }
    },
  })
}

// The edition's finger for each note, with its blanks filled in the way that costs least.
fn fill_blanks(hand: Hand, line: [Place]) -> List<Finger?> {
  // Going backward, this gets the best way on from each finger that each note could have.
  var ways: List<List<Way>> = List.filled(line.size, [])
  for at in reverse 0..line.size {
    ways[at] = fingers_for(line[at].print).map(finger => Way {
      finger,
      cost: if at + 1 < line.size {
        best_way(hand, line, at + 1, finger, ways[at + 1]).cost
      } else {
        Cost {}
      },
    })
  }

  var fingers = List<Finger?>(), before: Finger? = none
  for at in 0..line.size {
    before = best_way(hand, line, at, before, ways[at]).finger
    fingers.push(before)
  }

  fingers
}

fn fingers_for(print: Print) -> List<Finger?> {
  match print {
    :printed(finger) => [finger]
    :blank => [1, 2, 3, 4, 5]
    :unnumbered => [none]
  }
}

// Which of note `at`'s ways is best after the finger `before`. A tie goes to the lower finger.
fn best_way(hand: Hand, line: [Place], at: Int, before: Finger?, ways: [Way]) -> Way {
  var best: Way? = none
  for way in ways {
    cost = step_cost(hand, line, at, before, way.finger).plus(way.cost)
    if best is not some(known) or cost < known.cost { best = Way { finger: way.finger, cost } }
  }

  best else panic("every note has a way on")
}

// A step to or from a note with no finger can't be judged.
fn step_cost(hand: Hand, line: [Place], at: Int, before: Finger?, finger: Finger?) -> Cost {
  (some(first), some(second)) = (before, finger) else return Cost {}
  (from, to) = (line[at - 1], line[at])
  leaving = Touch { key: from.pitch.key(), finger: first }
  landing = Touch { key: to.pitch.key(), finger: second }
  move: Move = if to.is_connected { judge(hand, leaving, landing) } else { :lift }
  is_blank = to.print == :blank
  stays = second - first == steps_outward(hand.side, from.pitch, to.pitch)
  Cost {
    out_of_reach: if move.is_playable { 0 } else { 1 },
    crossings: if is_blank and move is :thumb_under | :over_thumb { 1 } else { 0 },
    hand_moves: if is_blank and not stays { 1 } else { 0 },
    effort: effort_of(move, leaving, landing),
  }
}

// Letter steps, counted toward the little finger.
fn steps_outward(side: Side, from: Pitch, to: Pitch) -> Int {
  rise = to.degree() - from.degree()
  if side == :right { rise } else { -rise }
}
