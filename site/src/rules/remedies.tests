import ../lesson/examples
import ../music/pitch { Letter, Pitch }
import ./hand { Preset }
import ./note { Pin }

const child = Hand { side: :right, reach: Preset.medium.reach }

test "two pins that can't be joined are both to blame, and freeing either is enough" {
  var notes = examples.phrase("C D E F", "2345", "1234").notes
  notes[0].set_pin(:edition(:a))
  notes[3].set_pin(:edition(:b))
  blockage = Blockage { first: 0, last: 3 }
  expect pins_to_blame(child, notes, blockage) == [0, 3]
  expect remedies_for(child, notes, blockage)[0] == :unpin([0])
}

test "a pin isn't blamed for a leap that neither edition can make" {
  var notes = examples.phrase("C4 C5", "1 5", "1 4").notes
  notes[1].set_pin(:edition(:b))
  blockage = Blockage { first: 0, last: 1 }
  expect pins_to_blame(child, notes, blockage) == []
  expect remedies_for(child, notes, blockage) == [:lift(1)]
}

test "a finger that neither edition has is offered if it fits" {
  notes = examples.phrase("C4 A4", "1 3", "1 4").notes
  expect remedies_for(child, notes, Blockage { first: 0, last: 1 }) == [:own(1, 5), :lift(1)]
}

test "each remedy clears its blockage and makes none" (typed: [(Letter, Finger, Finger, Pin?); 8]) {
  notes = typed.map(((letter, a, b, pin)) => Note {
    pitch: Pitch { letter, octave: 4 },
    a,
    b,
    pin: pin else :free,
  })

  before = blockages_in(child, notes)
  for blockage in before {
    expect pins_to_blame(child, notes, blockage)
      .all(at => notes[at].pin != :free and blockage.has_note(at))
    for remedy in remedies_for(child, notes, blockage) {
      after = blockages_in(child, remedy.tried_on(notes))
      expect after.all(left => left != blockage and before.has(left))
    }
  }
}
