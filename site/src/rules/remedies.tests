import ../lesson/examples
import ../lesson/likeness { repeats_in }
import ../lesson/passage { Passage }
import ../music/pitch { Letter, Pitch }
import ../samples { child, notes_of, passages, repeating_passages, sparse_passage }
import ./hand { Preset }
import ./model { fewest_breaks }
import ./note { Pin }

test "two pins that can't be joined are both to blame, and freeing either is enough" {
  var notes = notes_of("C D E F", "2345", "1234")
  notes[0].set_pin(:edition(:a))
  notes[3].set_pin(:edition(:b))
  blockage = Blockage { first: 0, last: 3 }
  expect pins_to_blame(child, notes, blockage) == [0, 3]
  expect remedies_for(child, notes, [], blockage)[0] == :unpin([0])
}

test "a pin isn't blamed for a leap that neither edition can make" {
  var notes = notes_of("C4 C5", "1 5", "1 4")
  notes[1].set_pin(:edition(:b))
  blockage = Blockage { first: 0, last: 1 }
  expect pins_to_blame(child, notes, blockage) == []
  expect remedies_for(child, notes, [], blockage) == [:lift([1])]
}

test "a finger that neither edition has is offered if it fits" {
  notes = notes_of("C4 A4", "1 3", "1 4")
  expect remedies_for(child, notes, [], Blockage { first: 0, last: 1 }) == [:own(1, 5), :lift([1])]
}

test "each remedy clears its blockage and makes none" (typed: [(Letter, Finger, Finger, Pin?); 8]) {
  notes = typed.map(((letter, a, b, pin)) => Note {
    pitch: Pitch { letter, octave: 4 },
    a,
    b,
    pin: pin else :free,
  })

  before = blockages_in(child, notes)
  for blockage in before {
    expect pins_to_blame(child, notes, blockage)
      .all(at => notes[at].pin != :free and blockage.has_note(at))
    for remedy in remedies_for(child, notes, [], blockage) {
      after = blockages_in(child, remedy.tried_on(child, notes))
      expect after.all(left => left != blockage and before.has(left))
    }
  }
}

test "for any hand, each remedy makes its run playable and spoils no other" (seed: u64) {
  for (hand, notes) in passages(seed) {
    before = blockages_in(hand, notes)
    for blockage in before {
      for remedy in remedies_for(hand, notes, [], blockage) {
        tried = remedy.tried_on(hand, notes)
        expect fewest_breaks(hand, tried[blockage.first..=blockage.last]) == 0
        expect blockages_in(hand, tried).all(left => before.has(left))
      }
    }
  }
}

test "a blamed pin stays if freeing the later ones is enough" {
  teen = Hand { side: :left, reach: Preset.grown.reach }
  var notes = notes_of("D4 E G G# E", "33213", "32131")
  notes[1].set_pin(:edition(:b))
  notes[3].set_pin(:own(1))
  notes[4].set_pin(:edition(:a))
  blockage = Blockage { first: 1, last: 3 }
  expect pins_to_blame(teen, notes, blockage) == [1, 3]
  expect remedies_for(teen, notes, [], blockage)[0] == :unpin([3, 4])
}

test "unpinning frees no pin that could stay" (seed: u64) {
  for (hand, notes) in passages(seed) {
    before = blockages_in(hand, notes)
    for blockage in before {
      :unpin(freed) = remedies_for(hand, notes, [], blockage)[0] else continue
      for kept in freed {
        after =
          blockages_in(hand, Remedy.unpin(freed.filter(at => at != kept)).tried_on(hand, notes))
        expect after.any(left => left == blockage or not before.has(left))
      }
    }
  }
}

test "each remedy works on the passage itself, whatever it does to the implied fingers" (
  seed: u64,
) {
  passage = sparse_passage(seed)
  (hand, notes) = (passage.hand, passage.notes())
  before = blockages_in(hand, notes)
  for blockage in before {
    remedies = remedies_for(hand, notes, [], blockage)
    expect remedies.any(remedy => remedy is :lift(_))
    for remedy in remedies {
      var mended = copy passage
      mended.apply(remedy)
      after = mended.notes()
      expect fewest_breaks(hand, after[blockage.first..=blockage.last]) == 0
      expect blockages_in(hand, after).all(left => before.has(left))
    }
  }
}

test "a lift that would move the trouble to the next step comes with another" {
  var passage = Passage { hand: child, phrases: [examples.phrase("E4 A4 G F", "4--1", "----")] }
  passage.set_pin(2, :own(3))
  blockage = Blockage { first: 0, last: 1 }
  expect blockages_in(child, passage.notes()) == [blockage]
  expect remedies_for(child, passage.notes(), [], blockage).last() == :lift([1, 2])
  passage.apply(:lift([1]))
  expect blockages_in(child, passage.notes()) == [Blockage { first: 1, last: 2 }]
}

test "each remedy works in a passage with repeats" (seed: u64) {
  for passage in repeating_passages(seed) {
    (hand, notes) = (passage.hand, passage.notes())
    before = blockages_in(hand, notes)
    for blockage in before {
      for remedy in remedies_for(hand, notes, repeats_in(passage), blockage) {
        var mended = copy passage
        mended.apply(remedy)
        expect blockages_in(hand, mended.notes()).all(left => left != blockage and before.has(left))
      }
    }
  }
}
