// Works out which of the teacher's pins cause a blockage.
import ./hand { Hand }
import ./links { blockages_in }
import ./note { Note }
import ./runs { is_just_unplayable, is_playable, plays_without }
import ./tracks { Blockage }

// With these other notes freed, the run still can't be played, and it can once this one is too.
spec fn tips_the_balance(hand: Hand, notes: [Note], run: Blockage, at: Int, others: [Int]) -> Bool {
  not is_playable(hand, notes, others, run.first, run.last)
    and is_playable(hand, notes, others + [at], run.first, run.last)
}

// A pin is to blame if freeing it makes the run playable, either at once or after the other has
// been freed in vain. Only the notes at a blockage's two ends can be pinned.
pub fn pins_to_blame(hand: Hand, notes: [Note], blockage: Blockage) -> List<Int> {
  require 0 <= blockage.first < blockage.last < notes.size
  claim never panics

  (first, last) = (blockage.first, blockage.last)
  without_first = plays_without(hand, notes, blockage, [first])
  without_last = plays_without(hand, notes, blockage, [last])
  without_both = plays_without(hand, notes, blockage, [first, last])
  var blamed = List<Int>()
  if without_first or (without_both and not without_last) { blamed.push(first) }
  if without_last or (without_both and not without_first) { blamed.push(last) }
  blamed
}

// Each note that's blamed is a pinned one in the blocked run, and its pin matters.
pub proof fn blamed_pins_matter(hand: Hand, notes: [Note], run: Blockage, at: Int) {
  require blockages_in(hand, notes).has(run) and pins_to_blame(hand, notes, run).has(at)
  claim run.has_note(at) and notes[at].pin != :free
  claim tips_the_balance(hand, notes, run, at, [])
    or tips_the_balance(hand, notes, run, at, [run.first])
    or tips_the_balance(hand, notes, run, at, [run.last])

  runs.blockages_are_exact(hand, notes, run)
  only_the_ends_count(hand, notes, run, [run.last, run.first], [run.first, run.last])
  only_the_ends_count(hand, notes, run, [], [at])
  only_the_ends_count(hand, notes, run, [run.first], [run.first, run.last])
  only_the_ends_count(hand, notes, run, [run.last], [run.first, run.last])
}

// Each pin that matters is blamed, whichever others would have to be freed with it.
pub proof fn pins_that_matter_are_blamed(
  hand: Hand,
  notes: [Note],
  run: Blockage,
  at: Int,
  others: [Int],
) {
  require blockages_in(hand, notes).has(run) and tips_the_balance(hand, notes, run, at, others)
  claim pins_to_blame(hand, notes, run).has(at)

  runs.blockages_are_exact(hand, notes, run)
  is_one_of_four(hand, notes, run, others)
  is_one_of_four(hand, notes, run, others + [at])
}

// The editions are blamed, and no pin is, only if no freeing of pins would help.
pub proof fn editions_are_blamed_fairly(hand: Hand, notes: [Note], run: Blockage, freed: [Int]) {
  require blockages_in(hand, notes).has(run) and pins_to_blame(hand, notes, run).is_empty()
  claim not is_playable(hand, notes, freed, run.first, run.last)

  runs.blockages_are_exact(hand, notes, run)
  is_one_of_four(hand, notes, run, freed)
}

// Whatever is freed, it comes to the same as freeing neither end, one of them or both.
proof fn is_one_of_four(hand: Hand, notes: [Note], run: Blockage, freed: [Int]) {
  require is_just_unplayable(hand, notes, run)

  spec ends = [run.first, run.last].filter(end => freed.has(end))
  claim is_playable(hand, notes, freed, run.first, run.last)
    == is_playable(hand, notes, ends, run.first, run.last)

  only_the_ends_count(hand, notes, run, freed, ends)
}

proof fn only_the_ends_count(hand: Hand, notes: [Note], run: Blockage, freed: [Int], other: [Int]) {
  require is_just_unplayable(hand, notes, run)

  spec is_alike = every end in [run.first, run.last] {
    notes[end].pin == :free or freed.has(end) == other.has(end)
  }

  claim if is_alike {
    is_playable(hand, notes, freed, run.first, run.last)
      == is_playable(hand, notes, other, run.first, run.last)
  }

  prove every at in run.first + 1..run.last { notes[at].pin == :free } by {
    runs.has_no_pin_inside(hand, notes, run, at)
  }

  if is_alike {
    runs.only_its_pins_count(hand, notes, freed, other, run.first, run.last)
  }
}
