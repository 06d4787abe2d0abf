// Finds the runs of notes that can't be played whichever pins are freed.
import ./hand { Finger, Hand }
import ./note { Note }
import ./runs { can_end_on, fingers_for, is_playable, may_take }
import ./steps { can_play, move_between }
import ./tracks { Blockage }

spec fn is_stuck(hand: Hand, notes: [Note], first: Int, last: Int) -> Bool {
  every freed: [Int] { not is_playable(hand, notes, freed, first, last) }
}

// No freeing of pins makes the run playable, and some does without the note at either end.
spec fn is_hopeless(hand: Hand, notes: [Note], run: Blockage) -> Bool {
  0 <= run.first < run.last < notes.size
    and is_stuck(hand, notes, run.first, run.last)
    and not is_stuck(hand, notes, run.first + 1, run.last)
    and not is_stuck(hand, notes, run.first, run.last - 1)
}

// The first hopeless run that `blockage` lies within.
pub fn hopeless_run_around(hand: Hand, notes: [Note], blockage: Blockage) -> Blockage? {
  claim if result is some(run) { is_hopeless(hand, notes, run) and run.has_run(blockage) }
  claim every other: Blockage {
    if is_hopeless(hand, notes, other) and other.has_run(blockage) {
      result is some(run) and run.last <= other.last
    }
  }

  prove every run: Blockage {
    is_hopeless(hand, notes, run) == is_dead_end(hand, notes, run)
  } by {
    dead_ends_are_hopeless(hand, notes, run)
  }

  dead_ends(hand, notes).first_where(run => run.has_run(blockage))
}

// Freeing every pin isn't the best that can be done, since the teacher's own finger may be the only
// way through. So the search lets each note have its pin's finger or either edition's.
spec fn can_reach(hand: Hand, notes: [Note], first: Int, last: Int, finger: Finger) -> Bool {
  decreases last

  if not (0 <= first <= last < notes.size) { return false }
  if not may_take(notes[last], false, finger) and not may_take(notes[last], true, finger) {
    return false
  }

  first == last
    or (any before: Finger {
      can_reach(hand, notes, first, last - 1, before)
        and can_play(hand, notes[last - 1], before, notes[last], finger)
    })
}

spec fn has_a_way(hand: Hand, notes: [Note], first: Int, last: Int) -> Bool {
  any finger: Finger { can_reach(hand, notes, first, last, finger) }
}

spec fn is_dead_end(hand: Hand, notes: [Note], run: Blockage) -> Bool {
  0 <= run.first < run.last < notes.size
    and not has_a_way(hand, notes, run.first, run.last)
    and has_a_way(hand, notes, run.first + 1, run.last)
    and has_a_way(hand, notes, run.first, run.last - 1)
}

// For each finger in turn, `since` has the earliest note from which a way leads to it at note `at`.
// That's the next note if there's no way.
spec fn is_open_since(hand: Hand, notes: [Note], at: Int, since: [Int]) -> Bool {
  since.size == 5
    and (every finger: Finger {
      0 <= since[finger - 1] <= at + 1
        and (every first in 0..=at {
          can_reach(hand, notes, first, at, finger) == (first >= since[finger - 1])
        })
    })
}

// This is find_blockages for five fingers, where that has two tracks.
fn dead_ends(hand: Hand, notes: [Note]) -> List<Blockage> {
  claim every run: Blockage { result.has(run) == is_dead_end(hand, notes, run) }
  claim every later in 0..result.size {
    every i in 0..later { result[i].last < result[later].last }
  }

  var since = List.filled(5, 0), earliest = 0
  var found = List<Blockage>()
  for at in 0..notes.size {
    invariant is_open_since(hand, notes, at - 1, since)
    invariant 0 <= earliest <= max(at - 1, 0)
    invariant every first in 0..at { has_a_way(hand, notes, first, at - 1) == (first >= earliest) }
    invariant every run: Blockage {
      found.has(run) == (is_dead_end(hand, notes, run) and run.last < at)
    }

    was_earliest = earliest
    since = List.filled_by(5, i => open_since(hand, notes, at, since, i + 1))
    earliest = since.min() else panic("a hand has fingers")
    prove every first in 0..=at { has_a_way(hand, notes, first, at) == (first >= earliest) }
    if earliest > was_earliest { found.push(Blockage { first: earliest - 1, last: at }) }
  }

  found
}

// The earliest note from which a way leads to this finger. `before` has those for the note before.
fn open_since(hand: Hand, notes: [Note], at: Int, before: [Int], finger: Finger) -> Int {
  require 0 <= at < notes.size
  proved require is_open_since(hand, notes, at - 1, before)
  claim 0 <= result <= at + 1
  claim every first in 0..=at {
    can_reach(hand, notes, first, at, finger) == (first >= result)
  }

  note = notes[at]
  if not fingers_for(note, false).has(finger) and not fingers_for(note, true).has(finger) {
    return at + 1
  }

  var since = at
  for previous in 1..=5 {
    invariant 0 <= since <= at
    invariant every first in 0..at {
      (first >= since) == (any tried: Finger {
        tried < previous
          and first >= before[tried - 1]
          and can_play(hand, notes[at - 1], tried, note, finger)
      })
    }

    if at > 0 and move_between(hand, notes[at - 1], previous, note, finger).is_playable {
      since = min(since, before[previous - 1])
    }
  }

  since
}

// What the search finds is just what trying every set of pins would.
proof fn dead_ends_are_hopeless(hand: Hand, notes: [Note], run: Blockage) {
  claim is_hopeless(hand, notes, run) == is_dead_end(hand, notes, run)

  if 0 <= run.first < run.last < notes.size {
    // Both speak of the whole run,
    stuck_has_no_way(hand, notes, run.first, run.last)

    // of the run without its first note,
    stuck_has_no_way(hand, notes, run.first + 1, run.last)

    // and of the run without its last.
    stuck_has_no_way(hand, notes, run.first, run.last - 1)
  }
}

proof fn stuck_has_no_way(hand: Hand, notes: [Note], first: Int, last: Int) {
  require 0 <= first <= last < notes.size
  claim is_stuck(hand, notes, first, last) == not has_a_way(hand, notes, first, last)

  prove every freed: [Int] {
    if is_playable(hand, notes, freed, first, last) { has_a_way(hand, notes, first, last) }
  } by {
    any_freeing_is_a_way(hand, notes, freed, first, last)
  }

  prove every finger: Finger {
    if can_reach(hand, notes, first, last, finger) { not is_stuck(hand, notes, first, last) }
  } by {
    any_way_is_a_freeing(hand, notes, first, last, finger)
  }
}

proof fn any_freeing_is_a_way(hand: Hand, notes: [Note], freed: [Int], first: Int, last: Int) {
  claim every finger: Finger {
    if can_end_on(hand, notes, freed, first, last, finger) {
      can_reach(hand, notes, first, last, finger)
    }
  }

  if 0 <= first < last { any_freeing_is_a_way(hand, notes, freed, first, last - 1) }
}

// The finger that a way to this one has on the note before.
spec fn finger_before(hand: Hand, notes: [Note], first: Int, last: Int, finger: Finger) -> Finger {
  fingers: [Finger] = [1, 2, 3, 4, 5]
  found = fingers.first_where(before => {
    0 < last < notes.size
      and can_reach(hand, notes, first, last - 1, before)
      and can_play(hand, notes[last - 1], before, notes[last], finger)
  })

  found else 1
}

// The notes on a way to this finger whose pins don't allow it.
spec fn pins_to_free(hand: Hand, notes: [Note], first: Int, last: Int, finger: Finger) -> [Int] {
  decreases last
  claim result.size <= max(last + 1, 0) and (every at in result { 0 <= at <= last })

  if not (0 <= first <= last < notes.size) { return [] }
  earlier =
    pins_to_free(hand, notes, first, last - 1, finger_before(hand, notes, first, last, finger))
  if may_take(notes[last], false, finger) { earlier } else { earlier + [last] }
}

proof fn any_way_is_a_freeing(hand: Hand, notes: [Note], first: Int, last: Int, finger: Finger) {
  spec freed = pins_to_free(hand, notes, first, last, finger)
  claim if can_reach(hand, notes, first, last, finger) {
    can_end_on(hand, notes, freed, first, last, finger)
  }

  decreases last

  if 0 <= first < last < notes.size {
    before = finger_before(hand, notes, first, last, finger)
    any_way_is_a_freeing(hand, notes, first, last - 1, before)
    runs.only_its_pins_count(
      hand,
      notes,
      freed,
      pins_to_free(hand, notes, first, last - 1, before),
      first,
      last - 1,
    )
  }
}
