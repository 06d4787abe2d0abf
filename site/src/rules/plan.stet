// Combines two editions' fingers for one hand. The claims here are the page's main promises.
import ./hand { Finger, Hand }
import ./moves { Move, effort_of, is_in_reach, judge }
import ./note { Choice, Note }
import ./repeats { Repeat, wanted_fingers }
import ./route { easiest, is_step_blocked }
import ./tracks { Blockage, Edition, Link, Step, can_arrive, find_blockages }

// The fingering changes to this edition at this note.
pub data Join { key note: Int, to: Edition }

pub data Plan { choices: List<Choice>, joins: List<Join>, blockages: List<Blockage> }

// Whether the pupil can get from one note to the next with these fingers.
pub spec fn can_play(hand: Hand, from: Note, first: Finger, to: Note, second: Finger) -> Bool {
  not to.is_connected or is_in_reach(hand, from.touch(first), to.touch(second))
}

spec fn can_take_step(hand: Hand, notes: [Note], choices: [Choice], at: Int) -> Bool {
  0 <= at < notes.size - 1
    and choices.size == notes.size
    and can_play(hand, notes[at], choices[at].finger, notes[at + 1], choices[at + 1].finger)
}

// A finger that both editions give belongs to neither, and nor does the teacher's own.
spec fn edition_of(note: Note, choice: Choice) -> Edition? {
  if note.pin is :own(_) or note.a == note.b { return none }
  if note.a == choice.finger { Edition.a } else { Edition.b }
}

// The edition that the fingering was last following, before it came to this note.
spec fn edition_before(notes: [Note], choices: [Choice], at: Int) -> Edition? {
  decreases at

  if not (0 < at <= min(notes.size, choices.size)) { return none }
  last = edition_of(notes[at - 1], choices[at - 1])
  if last is none { edition_before(notes, choices, at - 1) } else { last }
}

// The fingering was following the other edition, and takes this one's finger at this note.
spec fn changes_to(notes: [Note], choices: [Choice], at: Int, to: Edition) -> Bool {
  0 < at < min(notes.size, choices.size)
    and edition_of(notes[at], choices[at]) == to
    and edition_before(notes, choices, at) is some(from)
    and from != to
}

// A change of edition at note `at` takes every step since the last note that belonged to an
// edition, or since the hand lifted.
spec fn is_part_of_change(notes: [Note], choices: [Choice], at: Int, step: Int) -> Bool {
  0 <= step < at < min(notes.size, choices.size)
    and (every later in step + 1..=at { notes[later].is_connected })
    and (every between in step + 1..at { edition_of(notes[between], choices[between]) is none })
}

spec fn is_clear_of(blockages: [Blockage], notes: [Note], choices: [Choice], at: Int) -> Bool {
  every step in 0..at {
    if is_part_of_change(notes, choices, at, step) { not is_step_blocked(blockages, step) }
  }
}

pub fn combine(hand: Hand, notes: [Note], repeats: [Repeat] = []) -> Plan {
  // Every note gets exactly one finger, from an edition or the teacher, and every pin is kept.
  claim result.choices.size == notes.size
  claim every at in 0..notes.size { notes[at].allows(result.choices[at]) }

  // A suggested join is never beyond the pupil's reach.
  claim every join in result.joins { can_take_step(hand, notes, result.choices, join.note - 1) }

  // Nor is any step on the way from the one edition to the other, and none is in a blocked run.
  claim every join in result.joins {
    every step in 0..join.note {
      if is_part_of_change(notes, result.choices, join.note, step) {
        can_take_step(hand, notes, result.choices, step)
          and not is_step_blocked(result.blockages, step)
      }
    }
  }

  // Nor is any other step, unless its notes are blocked.
  claim every at in 0..notes.size - 1 {
    can_take_step(hand, notes, result.choices, at)
      or (any blockage in result.blockages { blockage.first <= at and at + 1 <= blockage.last })
  }

  // Each join is a change to the edition that it names.
  claim every join in result.joins { changes_to(notes, result.choices, join.note, join.to) }

  // Each change of edition that keeps clear of the blocked runs is listed, once and in order.
  claim every at in 1..notes.size {
    every to: Edition {
      if changes_to(notes, result.choices, at, to)
          and is_clear_of(result.blockages, notes, result.choices, at) {
        result.joins.has(Join { note: at, to })
      }
    }
  }

  claim every i in 1..result.joins.size { result.joins[i - 1].note < result.joins[i].note }

  claim result.blockages == blockages_in(hand, notes)

  blockages = blockages_in(hand, notes)
  choices = best_fit(hand, notes, wanted_fingers(hand, notes, repeats))
  Plan { joins: joins_in(notes, choices, blockages), choices, blockages }
}

// The fingering with the fewest steps out of reach, then the most `wanted` fingers, and then the
// least effort.
pub fn best_fit(hand: Hand, notes: [Note], wanted: [Finger?]) -> List<Choice> {
  var wanted_tracks = Map<Int, Edition>()
  for at, note in notes {
    (on_a, on_b) = (note.choice(:a).finger == wanted[at], note.choice(:b).finger == wanted[at])
    if on_a != on_b {
      wanted_tracks[at] = if on_a { :a } else { :b }
    }
  }

  steps = steps_through(hand, notes)
  route = easiest(steps, find_blockages(steps), wanted_tracks)
  List.filled_by(notes.size, at => notes[at].choice(route[at]))
}

pub fn blockages_in(hand: Hand, notes: [Note]) -> List<Blockage> {
  find_blockages(steps_through(hand, notes))
}

pub fn move_between(hand: Hand, from: Note, first: Finger, to: Note, second: Finger) -> Move {
  claim result.is_playable == can_play(hand, from, first, to, second)

  if to.is_connected { judge(hand, from.touch(first), to.touch(second)) } else { :lift }
}

fn joins_in(notes: [Note], choices: [Choice], blockages: [Blockage]) -> List<Join> {
  require choices.size == notes.size
  proved require every at in 0..notes.size { notes[at].allows(choices[at]) }
  claim every join in result { is_clear_of(blockages, notes, choices, join.note) }
  claim every join in result { changes_to(notes, choices, join.note, join.to) }
  claim every at in 1..notes.size {
    every to: Edition {
      if changes_to(notes, choices, at, to) and is_clear_of(blockages, notes, choices, at) {
        result.has(Join { note: at, to })
      }
    }
  }

  claim every i in 1..result.size { result[i - 1].note < result[i].note }

  // A finger that both editions give belongs to neither, so a join is where they part again.
  var joins = List<Join>(), following: Edition? = none, is_clear = true
  for at, here in choices {
    invariant following == edition_before(notes, choices, at)
    invariant every join in joins { join.note < at }
    invariant is_clear
      == (at == 0
        or edition_of(notes[at - 1], choices[at - 1]) is not none
        or is_clear_of(blockages, notes, choices, at - 1))

    // A blocked step spoils any join until the hand lifts, or a note belongs to an edition again.
    if at > 0 {
      is_clear = not notes[at].is_connected or (is_clear and not is_step_blocked(blockages, at - 1))
    }

    prove is_clear == is_clear_of(blockages, notes, choices, at)
    :edition(to) = here.source else continue
    if notes[at].is_shared() { continue }
    if following == to.other and is_clear { joins.push(Join { note: at, to }) }
    (following, is_clear) = (to, true)
  }

  joins
}

pub fn steps_through(hand: Hand, notes: [Note]) -> List<Step> {
  claim result.size == max(notes.size - 1, 0)
  claim every at in 0..result.size {
    every from: Edition {
      every to: Edition {
        result[at].link(from, to).is_open == can_play(
          hand,
          notes[at],
          notes[at].choice(from).finger,
          notes[at + 1],
          notes[at + 1].choice(to).finger,
        )
      }
    }
  }

  List.filled_by(max(notes.size - 1, 0), at => {
    (from, to) = (notes[at], notes[at + 1])
    Step {
      a_to_a: link(hand, from, :a, to, :a),
      a_to_b: link(hand, from, :a, to, :b),
      b_to_a: link(hand, from, :b, to, :a),
      b_to_b: link(hand, from, :b, to, :b),
    }
  })
}

// A change of edition has to earn its place, and more so if no edition prints that move.
const change_effort = 1
const unprinted_effort = 2

// Where the line has to break whatever is done, it's better to break within one edition.
const broken_change_effort = 1000

fn link(hand: Hand, from: Note, from_track: Edition, to: Note, to_track: Edition) -> Link {
  claim result.is_open
    == can_play(hand, from, from.choice(from_track).finger, to, to.choice(to_track).finger)

  (first, second) = (from.choice(from_track), to.choice(to_track))
  move = move_between(hand, from, first.finger, to, second.finger)
  var effort = effort_of(move, from.touch(first.finger), to.touch(second.finger))

  // A change is free where the hand lifts, so that picking one phrase doesn't disturb another.
  if to.is_connected and followed(from, from_track) != followed(to, to_track) {
    effort += if move.is_playable { change_effort } else { broken_change_effort }
    if not from.is_shared() and not to.is_shared() { effort += unprinted_effort }
  }

  Link { is_open: move.is_playable, effort }
}

// A shared finger or the teacher's own leaves the fingering in whichever edition it was.
fn followed(note: Note, track: Edition) -> Edition {
  match note.choice(track).source {
    :edition(edition) if not note.is_shared() => edition
    else => track
  }
}

// There are no false alarms. However the fingers are chosen from the editions and the pins, each
// blocked run of notes has a step that's beyond the pupil.
pub proof fn blockages_are_deserved(
  hand: Hand,
  notes: [Note],
  choices: [Choice],
  blockage: Blockage,
) {
  require choices.size == notes.size
  require every at in 0..notes.size { notes[at].allows(choices[at]) }
  require blockages_in(hand, notes).has(blockage)
  claim 0 <= blockage.first < blockage.last < notes.size
  claim any at in blockage.first..blockage.last { not can_take_step(hand, notes, choices, at) }

  if every at in blockage.first..blockage.last { can_take_step(hand, notes, choices, at) } {
    playing_arrives(hand, notes, choices, blockage.first, blockage.last)
  }
}

spec fn track_of(choice: Choice) -> Edition {
  if choice.source == :edition(:b) { :b } else { :a }
}

proof fn is_on_its_track(note: Note, choice: Choice) {
  require note.allows(choice)
  claim note.choice(track_of(choice)) == choice
}

proof fn playing_arrives(hand: Hand, notes: [Note], choices: [Choice], first: Int, last: Int) {
  require choices.size == notes.size and 0 <= first <= last < notes.size
  require every at in 0..notes.size { notes[at].allows(choices[at]) }
  require every at in first..last { can_take_step(hand, notes, choices, at) }
  claim can_arrive(steps_through(hand, notes), first, last, track_of(choices[last]))
  decreases last

  if first < last {
    playing_arrives(hand, notes, choices, first, last - 1)
    is_on_its_track(notes[last - 1], choices[last - 1])
  }
}
