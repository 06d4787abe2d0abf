import ../samples { child, notes_of, passages }
import ./links { blockages_in }
import ./model { hopeless_in }

test "the run that's named is the first that trying every set of pins finds" (seed: u64) {
  for (hand, notes) in passages(seed) {
    hopeless = hopeless_in(hand, notes).map(((first, last)) => Blockage { first, last })
    for blockage in blockages_in(hand, notes) {
      expect hopeless_run_around(hand, notes, blockage)
        == hopeless.first_where(run => run.first <= blockage.first and blockage.last <= run.last)
    }
  }
}

test "of two hopeless runs around a pin, the first is named" {
  // Only B gets from D to E, and only A gets to D or on from E.
  var notes = notes_of("C4 D E F", "2323", "4232")
  notes[1].set_pin(:edition(:a))
  expect hopeless_in(child, notes) == [(0, 2), (1, 3)]
  expect hopeless_run_around(child, notes, Blockage { first: 1, last: 2 })
    == Blockage { first: 0, last: 2 }
}
