// Finds where a fingering changes from one edition to the other.
import ./note { Choice, Note }
import ./tracks { Blockage, Edition, is_step_blocked }

// The fingering changes to this edition at this note.
pub data Join { key note: Int, to: Edition }

// A finger that both editions give belongs to neither, and nor does the teacher's own.
spec fn edition_of(note: Note, choice: Choice) -> Edition? {
  if note.pin is :own(_) or note.a == note.b { return none }
  if note.a == choice.finger { Edition.a } else { Edition.b }
}

// The edition that the fingering was last following, before it came to this note.
spec fn edition_before(notes: [Note], choices: [Choice], at: Int) -> Edition? {
  decreases at

  if not (0 < at <= min(notes.size, choices.size)) { return none }
  last = edition_of(notes[at - 1], choices[at - 1])
  if last is none { edition_before(notes, choices, at - 1) } else { last }
}

// The fingering was following the other edition, and takes this one's finger at this note.
pub spec fn changes_to(notes: [Note], choices: [Choice], at: Int, to: Edition) -> Bool {
  0 < at < min(notes.size, choices.size)
    and edition_of(notes[at], choices[at]) == to
    and edition_before(notes, choices, at) is some(from)
    and from != to
}

// A change of edition at note `at` takes every step since the last note that belonged to an
// edition, or since the hand lifted.
pub spec fn is_part_of_change(notes: [Note], choices: [Choice], at: Int, step: Int) -> Bool {
  0 <= step < at < min(notes.size, choices.size)
    and (every later in step + 1..=at { notes[later].is_connected })
    and (every between in step + 1..at { edition_of(notes[between], choices[between]) is none })
}

pub spec fn is_clear_of(blockages: [Blockage], notes: [Note], choices: [Choice], at: Int) -> Bool {
  every step in 0..at {
    if is_part_of_change(notes, choices, at, step) { not is_step_blocked(blockages, step) }
  }
}

pub fn joins_in(notes: [Note], choices: [Choice], blockages: [Blockage]) -> List<Join> {
  require choices.size == notes.size
  proved require every at in 0..notes.size { notes[at].allows(choices[at]) }
  claim every join in result { is_clear_of(blockages, notes, choices, join.note) }
  claim every join in result { changes_to(notes, choices, join.note, join.to) }
  claim every at in 1..notes.size {
    every to: Edition {
      if changes_to(notes, choices, at, to) and is_clear_of(blockages, notes, choices, at) {
        result.has(Join { note: at, to })
      }
    }
  }

  claim every i in 1..result.size { result[i - 1].note < result[i].note }

  // A finger that both editions give belongs to neither, so a join is where they part again.
  var joins = List<Join>(), following: Edition? = none, is_clear = true
  for at, here in choices {
    invariant following == edition_before(notes, choices, at)
    invariant every join in joins { join.note < at }
    invariant is_clear
      == (at == 0
        or edition_of(notes[at - 1], choices[at - 1]) is not none
        or is_clear_of(blockages, notes, choices, at - 1))

    // A blocked step spoils any join until the hand lifts, or a note belongs to an edition again.
    if at > 0 {
      is_clear = not notes[at].is_connected or (is_clear and not is_step_blocked(blockages, at - 1))
    }

    prove is_clear == is_clear_of(blockages, notes, choices, at)
    :edition(to) = here.source else continue
    if notes[at].is_shared() { continue }
    if following == to.other and is_clear { joins.push(Join { note: at, to }) }
    (following, is_clear) = (to, true)
  }

  joins
}
