// Works out the fingers that an edition leaves to the player.
import ../music/pitch { Pitch }
import ./hand { Finger, Hand, Side }
import ./moves { Move, Touch, effort_of, is_in_reach, judge }
import ./note { Note }
import ./steps { can_play }
import ./tracks { Edition }
import ./unfilled { Print, UnfilledNote, fits }

// A note as one edition has it. This holds no pin and nothing of the other edition.
pub data EditionNote { pitch: Pitch, is_connected: Bool, print: Print }

// Each count outweighs any amount of those after it.
data Cost { out_of_reach: Int = 0, crossings: Int = 0, hand_moves: Int = 0, effort: Int = 0 }
Cost is Ordered

fn Cost.plus(self, other: Cost) -> Cost {
  Cost {
    out_of_reach: @out_of_reach + other.out_of_reach,
    crossings: @crossings + other.crossings,
    hand_moves: @hand_moves + other.hand_moves,
    effort: @effort + other.effort,
  }
}

// A finger for a note, and the least that getting there and playing on to the end can cost.
data Way { finger: Finger?, cost: Cost }

// The notes are the unfilled ones, with their blanks filled in one way or another.
spec fn is_filling(unfilled: [UnfilledNote], notes: [Note]) -> Bool {
  notes.size == unfilled.size and (every at, note in unfilled { note.is_filled_as(notes[at]) })
}

// How many of the edition's steps are out of reach, from the step to note `at` on.
spec fn count_out_of_reach(hand: Hand, notes: [Note], edition: Edition, at: Int) -> Int {
  decreases notes.size - at

  if not (0 <= at < notes.size) { return 0 }
  is_out = at > 0
    and notes[at - 1].finger_in(edition) is some(first)
    and notes[at].finger_in(edition) is some(second)
    and not can_play(hand, notes[at - 1], first, notes[at], second)
  count_out_of_reach(hand, notes, edition, at + 1) + (if is_out { 1 } else { 0 })
}

pub fn with_implied_fingers(hand: Hand, notes: [UnfilledNote]) -> List<Note> {
  // No pitch, printed finger, pin or lift changes, and each blank's finger is known to be implied.
  claim is_filling(notes, result)

  // No other way to fill an edition's blanks puts fewer of its steps out of reach.
  claim every edition: Edition {
    every other: [Note] {
      if is_filling(notes, other) {
        count_out_of_reach(hand, result, edition, 0) <= count_out_of_reach(hand, other, edition, 0)
      }
    }
  }

  (line_a, line_b) = (line_of(notes, :a), line_of(notes, :b))
  (in_a, in_b) = (fill_blanks(hand, line_a), fill_blanks(hand, line_b))
  filled = List.filled_by(notes.size, at => Note {
    pitch: notes[at].pitch,
    a: in_a[at],
    b: in_b[at],
    pin: notes[at].pin,
    is_connected: notes[at].is_connected,
    is_a_implied: notes[at].a == :blank,
    is_b_implied: notes[at].b == :blank,
  })

  proof meets_the_fewest(hand, filled, :a, line_a, 0)
  proof meets_the_fewest(hand, filled, :b, line_b, 0)
  prove every other: [Note] {
    if is_filling(notes, other) {
      count_out_of_reach(hand, other, :a, 0) >= fewest(hand, line_a, 0, none)
        and count_out_of_reach(hand, other, :b, 0) >= fewest(hand, line_b, 0, none)
    }
  } by {
    if is_filling(notes, other) {
      none_has_fewer(hand, other, :a, line_a, 0)
      none_has_fewer(hand, other, :b, line_b, 0)
    }
  }

  filled
}

fn line_of(notes: [UnfilledNote], edition: Edition) -> List<EditionNote> {
  notes.map(note => EditionNote {
    pitch: note.pitch,
    is_connected: note.is_connected,
    print: note.print_in(edition),
  })
}

// The edition's finger for each note, with its blanks filled in the way that costs least.
fn fill_blanks(hand: Hand, line: [EditionNote]) -> List<Finger?> {
  claim result.size == line.size
  claim every at in 0..line.size {
    is_best_at(hand, line, at, if at > 0 { result[at - 1] } else { none }, result[at])
  }

  // Going backward, this gets the best way on from each finger that each note could have.
  var ways: List<List<Way>> = List.filled(line.size, [])
  for at in reverse 0..line.size {
    invariant every later in at + 1..line.size { are_ways_on(hand, line, later, ways[later]) }

    ways[at] = fingers_for(line[at].print).map(finger => Way {
      finger,
      cost: if at + 1 < line.size {
        best_way(hand, line, at + 1, finger, ways[at + 1]).cost
      } else {
        Cost {}
      },
    })
  }

  var fingers = List<Finger?>(), before: Finger? = none
  for at in 0..line.size {
    invariant fingers.size == at and before == if at > 0 { fingers[at - 1] } else { none }

    before = best_way(hand, line, at, before, ways[at]).finger
    fingers.push(before)
  }

  fingers
}

fn fingers_for(print: Print) -> List<Finger?> {
  match print {
    :printed(finger) => [finger]
    :blank => [1, 2, 3, 4, 5]
    :unnumbered => [none]
  }
}

// Which of note `at`'s ways is best after the finger `before`. A tie goes to the lower finger.
fn best_way(hand: Hand, line: [EditionNote], at: Int, before: Finger?, ways: [Way]) -> Way {
  proved require are_ways_on(hand, line, at, ways)
  claim is_best_at(hand, line, at, before, result.finger)
  claim result.cost.out_of_reach == fewest(hand, line, at, before)

  var best: Way? = none
  for i, way in ways {
    invariant (best is none) == (i == 0)
    invariant if best is some(known) {
      fits(line[at].print, known.finger)
        and known.cost.out_of_reach == fewest_by(hand, line, at, before, known.finger)
        and (every tried in ways[..i] {
          known.cost.out_of_reach <= fewest_by(hand, line, at, before, tried.finger)
        })
    }

    cost = step_cost(hand, line, at, before, way.finger).plus(way.cost)
    if best is not some(known) or cost < known.cost { best = Way { finger: way.finger, cost } }
  }

  found = best else panic("every note has a way on")
  prove every finger: Finger {
    if line[at].print == :blank {
      ways[finger - 1].finger == finger
        and found.cost.out_of_reach <= fewest_by(hand, line, at, before, finger)
    }
  }

  found
}

// A step to or from a note with no finger can't be judged.
fn step_cost(hand: Hand, line: [EditionNote], at: Int, before: Finger?, finger: Finger?) -> Cost {
  claim result.out_of_reach == misses(hand, line, at, before, finger)

  (some(first), some(second)) = (before, finger) else return Cost {}
  (from, to) = (line[at - 1], line[at])
  leaving = Touch { key: from.pitch.key(), finger: first }
  landing = Touch { key: to.pitch.key(), finger: second }
  move: Move = if to.is_connected { judge(hand, leaving, landing) } else { :lift }
  is_blank = to.print == :blank
  stays = second - first == steps_outward(hand.side, from.pitch, to.pitch)
  Cost {
    out_of_reach: if move.is_playable { 0 } else { 1 },
    crossings: if is_blank and move is :thumb_under | :over_thumb { 1 } else { 0 },
    hand_moves: if is_blank and not stays { 1 } else { 0 },
    effort: effort_of(move, leaving, landing),
  }
}

// Letter steps, counted toward the little finger.
fn steps_outward(side: Side, from: Pitch, to: Pitch) -> Int {
  rise = to.degree() - from.degree()
  if side == :right { rise } else { -rise }
}

// The rest is the proof that the search leaves the fewest steps out of reach.

// This is 1 if the step to note `at` is out of reach with these fingers, and is otherwise 0.
spec fn misses(hand: Hand, line: [EditionNote], at: Int, before: Finger?, finger: Finger?) -> Int {
  (some(first), some(second)) = (before, finger) else return 0
  if not (0 < at < line.size and line[at].is_connected) { return 0 }
  from = Touch { key: line[at - 1].pitch.key(), finger: first }
  if is_in_reach(hand, from, Touch { key: line[at].pitch.key(), finger: second }) { 0 } else { 1 }
}

// The fewest steps out of reach that there can be from the one to note `at` on, after this finger.
spec fn fewest(hand: Hand, line: [EditionNote], at: Int, before: Finger?) -> Int {
  decreases line.size - at

  if not (0 <= at < line.size) { return 0 }
  match line[at].print {
    :printed(finger) => misses(hand, line, at, before, finger) + fewest(hand, line, at + 1, finger)
    :unnumbered => fewest(hand, line, at + 1, none)
    :blank => {
      by_1 = misses(hand, line, at, before, 1) + fewest(hand, line, at + 1, 1)
      by_2 = misses(hand, line, at, before, 2) + fewest(hand, line, at + 1, 2)
      by_3 = misses(hand, line, at, before, 3) + fewest(hand, line, at + 1, 3)
      by_4 = misses(hand, line, at, before, 4) + fewest(hand, line, at + 1, 4)
      by_5 = misses(hand, line, at, before, 5) + fewest(hand, line, at + 1, 5)
      min(by_1, min(by_2, min(by_3, min(by_4, by_5))))
    }
  }
}

// The same, if note `at` takes this finger.
spec fn fewest_by(
  hand: Hand,
  line: [EditionNote],
  at: Int,
  before: Finger?,
  finger: Finger?,
) -> Int {
  misses(hand, line, at, before, finger) + fewest(hand, line, at + 1, finger)
}

spec fn is_best_at(
  hand: Hand,
  line: [EditionNote],
  at: Int,
  before: Finger?,
  finger: Finger?,
) -> Bool {
  0 <= at < line.size
    and fits(line[at].print, finger)
    and fewest_by(hand, line, at, before, finger) == fewest(hand, line, at, before)
}

// There's a way for each finger that note `at` could have, and each knows the fewest that follow.
spec fn are_ways_on(hand: Hand, line: [EditionNote], at: Int, ways: [Way]) -> Bool {
  0 <= at < line.size
    and ways.size == (if line[at].print == :blank { 5 } else { 1 })
    and (every i, way in ways {
      fits(line[at].print, way.finger)
        and (line[at].print != :blank or way.finger == Finger.of(i + 1))
        and way.cost.out_of_reach == fewest(hand, line, at + 1, way.finger)
    })
}

// The notes are this line's, with its blanks filled somehow.
spec fn fills(notes: [Note], edition: Edition, line: [EditionNote]) -> Bool {
  notes.size == line.size
    and (every at, note in notes {
      note.pitch == line[at].pitch
        and note.is_connected == line[at].is_connected
        and fits(line[at].print, note.finger_in(edition))
    })
}

spec fn finger_before(notes: [Note], edition: Edition, at: Int) -> Finger? {
  if 0 < at <= notes.size { notes[at - 1].finger_in(edition) } else { none }
}

proof fn meets_the_fewest(
  hand: Hand,
  notes: [Note],
  edition: Edition,
  line: [EditionNote],
  at: Int,
) {
  require 0 <= at and fills(notes, edition, line)
  require every i, note in notes {
    is_best_at(hand, line, i, finger_before(notes, edition, i), note.finger_in(edition))
  }

  claim count_out_of_reach(hand, notes, edition, at)
    == fewest(hand, line, at, finger_before(notes, edition, at))
  decreases notes.size - at

  if at < notes.size { meets_the_fewest(hand, notes, edition, line, at + 1) }
}

proof fn none_has_fewer(hand: Hand, notes: [Note], edition: Edition, line: [EditionNote], at: Int) {
  require 0 <= at and fills(notes, edition, line)
  claim count_out_of_reach(hand, notes, edition, at)
    >= fewest(hand, line, at, finger_before(notes, edition, at))
  decreases notes.size - at

  if at < notes.size { none_has_fewer(hand, notes, edition, line, at + 1) }
}
