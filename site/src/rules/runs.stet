// What it means for a run of notes to be playable, as it's pinned or with some of its pins freed.
import ./hand { Finger, Hand }
import ./links { blockages_in, steps_through }
import ./note { Choice, Note }
import ./steps { can_play, can_take_step, move_between }
import ./tracks { Blockage, can_arrive, is_passable }

pub spec fn may_take(note: Note, is_freed: Bool, finger: Finger) -> Bool {
  match note.pin {
    :edition(:a) if not is_freed => note.a == finger
    :edition(:b) if not is_freed => note.b == finger
    :own(own) if not is_freed => own == finger
    else => note.a == finger or note.b == finger
  }
}

// Whether the pupil can play from note `first` to note `last`, and arrive on this finger.
pub spec fn can_end_on(
  hand: Hand,
  notes: [Note],
  freed: [Int],
  first: Int,
  last: Int,
  finger: Finger,
) -> Bool {
  decreases last

  if not (0 <= first <= last < notes.size) { return false }
  if not may_take(notes[last], freed.has(last), finger) { return false }
  first == last
    or (any before: Finger {
      can_end_on(hand, notes, freed, first, last - 1, before)
        and can_play(hand, notes[last - 1], before, notes[last], finger)
    })
}

pub spec fn is_playable(hand: Hand, notes: [Note], freed: [Int], first: Int, last: Int) -> Bool {
  any finger: Finger { can_end_on(hand, notes, freed, first, last, finger) }
}

// The run can't be played as it's pinned, and could be without the note at either end.
pub spec fn is_just_unplayable(hand: Hand, notes: [Note], run: Blockage) -> Bool {
  0 <= run.first < run.last < notes.size
    and not is_playable(hand, notes, [], run.first, run.last)
    and is_playable(hand, notes, [], run.first + 1, run.last)
    and is_playable(hand, notes, [], run.first, run.last - 1)
}

pub fn plays_without(hand: Hand, notes: [Note], run: Blockage, freed: [Int]) -> Bool {
  require 0 <= run.first <= run.last < notes.size
  claim result == is_playable(hand, notes, freed, run.first, run.last)

  var reached = fingers_for(notes[run.first], freed.has(run.first))
  for at in run.first..run.last {
    invariant every finger: Finger {
      reached.has(finger) == can_end_on(hand, notes, freed, run.first, at, finger)
    }

    reached = follow(hand, notes[at], reached, notes[at + 1], freed.has(at + 1))
  }

  not reached.is_empty()
}

fn follow(hand: Hand, from: Note, reached: [Finger], to: Note, is_freed: Bool) -> List<Finger> {
  claim every finger: Finger {
    result.has(finger)
      == (may_take(to, is_freed, finger) and any before: Finger {
        reached.has(before) and can_play(hand, from, before, to, finger)
      })
  }

  fingers_for(to, is_freed).filter(finger => {
    reached.any(before => move_between(hand, from, before, to, finger).is_playable)
  })
}

pub fn fingers_for(note: Note, is_freed: Bool) -> List<Finger> {
  claim every finger: Finger { result.has(finger) == may_take(note, is_freed, finger) }

  tried = if is_freed { Note { ..note, pin: :free } } else { note }
  [tried.choice(:a).finger, tried.choice(:b).finger]
}

// The blocked runs are exactly the shortest ones that can't be played.
pub proof fn blockages_are_exact(hand: Hand, notes: [Note], run: Blockage) {
  claim blockages_in(hand, notes).has(run) == is_just_unplayable(hand, notes, run)

  if 0 <= run.first < run.last < notes.size {
    playable_is_passable(hand, notes, run.first, run.last)
    playable_is_passable(hand, notes, run.first + 1, run.last)
    playable_is_passable(hand, notes, run.first, run.last - 1)
  }
}

proof fn playable_is_passable(hand: Hand, notes: [Note], first: Int, last: Int) {
  require 0 <= first <= last < notes.size

  spec steps = steps_through(hand, notes)
  claim every finger: Finger {
    can_end_on(hand, notes, [], first, last, finger)
      == ((can_arrive(steps, first, last, :a) and notes[last].choice(:a).finger == finger)
        or (can_arrive(steps, first, last, :b) and notes[last].choice(:b).finger == finger))
  }

  claim is_playable(hand, notes, [], first, last) == is_passable(steps, first, last)

  if first < last { playable_is_passable(hand, notes, first, last - 1) }
}

// There are no false alarms. However the fingers are chosen from the editions and the pins, each
// blocked run has a step that's beyond the pupil.
pub proof fn blockages_are_deserved(
  hand: Hand,
  notes: [Note],
  choices: [Choice],
  blockage: Blockage,
) {
  require choices.size == notes.size
  require every at in 0..notes.size { notes[at].allows(choices[at]) }
  require blockages_in(hand, notes).has(blockage)
  claim 0 <= blockage.first < blockage.last < notes.size
  claim any at in blockage.first..blockage.last { not can_take_step(hand, notes, choices, at) }

  blockages_are_exact(hand, notes, blockage)
  if every at in blockage.first..blockage.last { can_take_step(hand, notes, choices, at) } {
    played_is_playable(hand, notes, choices, blockage.first, blockage.last)
  }
}

proof fn played_is_playable(hand: Hand, notes: [Note], choices: [Choice], first: Int, last: Int) {
  require choices.size == notes.size and 0 <= first <= last < notes.size
  require every at in 0..notes.size { notes[at].allows(choices[at]) }
  require every at in first..last { can_take_step(hand, notes, choices, at) }
  claim can_end_on(hand, notes, [], first, last, choices[last].finger)

  if first < last { played_is_playable(hand, notes, choices, first, last - 1) }
}

// Freeing a note changes nothing unless it's in the run, and pinned.
pub proof fn only_its_pins_count(
  hand: Hand,
  notes: [Note],
  freed: [Int],
  other: [Int],
  first: Int,
  last: Int,
) {
  require 0 <= first <= last < notes.size
  require every at in first..=last { notes[at].pin == :free or freed.has(at) == other.has(at) }
  claim every finger: Finger {
    can_end_on(hand, notes, freed, first, last, finger)
      == can_end_on(hand, notes, other, first, last, finger)
  }

  claim is_playable(hand, notes, freed, first, last) == is_playable(hand, notes, other, first, last)

  if first < last {
    only_its_pins_count(hand, notes, freed, other, first, last - 1)
  }
}

// A pinned note has one finger, so the way to it and the way from it would meet.
pub proof fn has_no_pin_inside(hand: Hand, notes: [Note], run: Blockage, at: Int) {
  require is_just_unplayable(hand, notes, run) and run.first < at < run.last
  claim notes[at].pin == :free

  if notes[at].pin != :free {
    can_stop_early(hand, notes, run.first, at, run.last - 1)
    ways_meet_at_a_pin(hand, notes, run.first, at, run.last)
  }
}

proof fn can_stop_early(hand: Hand, notes: [Note], first: Int, at: Int, last: Int) {
  require first <= at <= last and is_playable(hand, notes, [], first, last)
  claim is_playable(hand, notes, [], first, at)

  if at < last { can_stop_early(hand, notes, first, at, last - 1) }
}

proof fn ways_meet_at_a_pin(hand: Hand, notes: [Note], first: Int, at: Int, last: Int) {
  require 0 <= first < at <= last < notes.size
  require notes[at].pin != :free and is_playable(hand, notes, [], first, at)
  claim every finger: Finger {
    if can_end_on(hand, notes, [], first + 1, last, finger) {
      can_end_on(hand, notes, [], first, last, finger)
    }
  }

  if at < last { ways_meet_at_a_pin(hand, notes, first, at, last - 1) }
}
