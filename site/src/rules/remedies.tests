import ../lesson/examples
import ../music/pitch { Letter, Pitch }
import ./hand { Preset }
import ./model { fewest_breaks, passages }
import ./note { Pin }

const child = Hand { side: :right, reach: Preset.medium.reach }

test "two pins that can't be joined are both to blame, and freeing either is enough" {
  var notes = examples.phrase("C D E F", "2345", "1234").notes
  notes[0].set_pin(:edition(:a))
  notes[3].set_pin(:edition(:b))
  blockage = Blockage { first: 0, last: 3 }
  expect pins_to_blame(child, notes, blockage) == [0, 3]
  expect remedies_for(child, notes, blockage)[0] == :unpin([0])
}

test "a pin isn't blamed for a leap that neither edition can make" {
  var notes = examples.phrase("C4 C5", "1 5", "1 4").notes
  notes[1].set_pin(:edition(:b))
  blockage = Blockage { first: 0, last: 1 }
  expect pins_to_blame(child, notes, blockage) == []
  expect remedies_for(child, notes, blockage) == [:lift(1)]
}

fn blamed_in(typed: Str, a: Str, b: Str, first: Pin, last: Pin) -> List<Int> {
  var notes = examples.phrase(typed, a, b).notes
  notes[0].set_pin(first)
  notes[1].set_pin(last)
  blockages_in(child, notes).flat_map(blockage => pins_to_blame(child, notes, blockage))
}

test "a pin that makes no difference isn't blamed beside one that does" {
  expect blamed_in("C4 G4", "1 5", "2 5", :edition(:a), :own(2)) == [1]
}

test "a pin is blamed for spoiling a run that the teacher's own finger had made playable" {
  expect blamed_in("C4 A4", "1 3", "2 4", :edition(:b), :own(5)) == [0]
}

test "two pins are both to blame if each would block the run by itself" {
  expect blamed_in("C4 G4", "1 5", "2 5", :own(4), :own(2)) == [0, 1]
}

// Each bit of `freed` stands for a note of the run.
fn plays_with_freed(hand: Hand, run: [Note], freed: Int) -> Bool {
  tried = List.filled_by(run.size, at => {
    if (freed >> at) & 1 == 1 { Note { ..run[at], pin: :free } } else { run[at] }
  })

  fewest_breaks(hand, tried) == 0
}

test "a pin is blamed just if freeing it helps, with some set of the others freed" (seed: u64) {
  for (hand, notes) in passages(seed) {
    for blockage in blockages_in(hand, notes) {
      run = notes[blockage.first..=blockage.last]
      plays = List.filled_by(2.pow(run.size), freed => plays_with_freed(hand, run, freed))
      var mattering = List<Int>()
      for at in 0..run.size {
        helps = List.filled_by(plays.size, freed => not plays[freed] and plays[freed | (1 << at)])
        if helps.has(true) { mattering.push(blockage.first + at) }
      }

      expect pins_to_blame(hand, notes, blockage) == mattering
    }
  }
}

test "a finger that neither edition has is offered if it fits" {
  notes = examples.phrase("C4 A4", "1 3", "1 4").notes
  expect remedies_for(child, notes, Blockage { first: 0, last: 1 }) == [:own(1, 5), :lift(1)]
}

test "each remedy clears its blockage and makes none" (typed: [(Letter, Finger, Finger, Pin?); 8]) {
  notes = typed.map(((letter, a, b, pin)) => Note {
    pitch: Pitch { letter, octave: 4 },
    a,
    b,
    pin: pin else :free,
  })

  before = blockages_in(child, notes)
  for blockage in before {
    expect pins_to_blame(child, notes, blockage)
      .all(at => notes[at].pin != :free and blockage.has_note(at))
    for remedy in remedies_for(child, notes, blockage) {
      after = blockages_in(child, remedy.tried_on(notes))
      expect after.all(left => left != blockage and before.has(left))
    }
  }
}
