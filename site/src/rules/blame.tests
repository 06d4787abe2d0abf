import ../samples { child, notes_of, passages }
import ./model { plays_with_freed }
import ./note { Pin }

fn blamed_in(typed: Str, a: Str, b: Str, first: Pin, last: Pin) -> List<Int> {
  var notes = notes_of(typed, a, b)
  notes[0].set_pin(first)
  notes[1].set_pin(last)
  blockages_in(child, notes).flat_map(blockage => pins_to_blame(child, notes, blockage))
}

test "a pin that makes no difference isn't blamed beside one that does" {
  expect blamed_in("C4 G4", "1 5", "2 5", :edition(:a), :own(2)) == [1]
}

test "a pin is blamed for spoiling a run that the teacher's own finger had made playable" {
  expect blamed_in("C4 A4", "1 3", "2 4", :edition(:b), :own(5)) == [0]
}

test "two pins are both to blame if each would block the run by itself" {
  expect blamed_in("C4 G4", "1 5", "2 5", :own(4), :own(2)) == [0, 1]
}

test "a pin is blamed just if freeing it helps, with some set of the others freed" (seed: u64) {
  for (hand, notes) in passages(seed) {
    for blockage in blockages_in(hand, notes) {
      run = notes[blockage.first..=blockage.last]
      plays = List.filled_by(2.pow(run.size), freed => plays_with_freed(hand, run, freed))
      var mattering = List<Int>()
      for at in 0..run.size {
        helps = List.filled_by(plays.size, freed => not plays[freed] and plays[freed | (1 << at)])
        if helps.has(true) { mattering.push(blockage.first + at) }
      }

      expect pins_to_blame(hand, notes, blockage) == mattering
    }
  }
}
