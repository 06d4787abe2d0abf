// Combines two editions' fingers for one hand. The claims here are the page's main promises.
import ./fit { best_fit }
import ./hand { Hand }
import ./joins { Join, changes_to, is_clear_of, is_part_of_change, joins_in }
import ./links { blockages_in }
import ./note { Choice, Note }
import ./repeats { Repeat, wanted_fingers }
import ./steps { can_take_step }
import ./tracks { Blockage, Edition, is_step_blocked }

pub data Plan { choices: List<Choice>, joins: List<Join>, blockages: List<Blockage> }

pub fn combine(hand: Hand, notes: [Note], repeats: [Repeat] = []) -> Plan {
  // Every note gets exactly one finger, from an edition or the teacher, and every pin is kept.
  claim result.choices.size == notes.size
  claim every at in 0..notes.size { notes[at].allows(result.choices[at]) }

  // A suggested join is never beyond the pupil's reach.
  claim every join in result.joins { can_take_step(hand, notes, result.choices, join.note - 1) }

  // Nor is any step on the way from the one edition to the other, and none is in a blocked run.
  claim every join in result.joins {
    every step in 0..join.note {
      if is_part_of_change(notes, result.choices, join.note, step) {
        can_take_step(hand, notes, result.choices, step)
          and not is_step_blocked(result.blockages, step)
      }
    }
  }

  // Nor is any other step, unless its notes are blocked.
  claim every at in 0..notes.size - 1 {
    can_take_step(hand, notes, result.choices, at)
      or (any blockage in result.blockages { blockage.first <= at and at + 1 <= blockage.last })
  }

  // Each join is a change to the edition that it names.
  claim every join in result.joins { changes_to(notes, result.choices, join.note, join.to) }

  // Each change of edition that keeps clear of the blocked runs is listed, once and in order.
  claim every at in 1..notes.size {
    every to: Edition {
      if changes_to(notes, result.choices, at, to)
          and is_clear_of(result.blockages, notes, result.choices, at) {
        result.joins.has(Join { note: at, to })
      }
    }
  }

  claim every i in 1..result.joins.size { result.joins[i - 1].note < result.joins[i].note }

  claim result.blockages == blockages_in(hand, notes)

  // The wanted fingers were fitted to a copy with extra pins, so they're only a proposal. Fitting
  // them to the teacher's own notes is what keeps the claims above, whatever is proposed.
  proposal = wanted_fingers(hand, notes, repeats)
  choices = best_fit(hand, notes, proposal)
  blockages = blockages_in(hand, notes)
  Plan { joins: joins_in(notes, choices, blockages), choices, blockages }
}
