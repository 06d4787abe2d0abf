import ./examples

test "a pick pins its edition's fingers, implied ones too, and leaves the teacher's own fingers" {
  var tune = examples.phrase("C D E", "1 2 3", "2 - 4")
  expect tune.picked() == :best_fit
  tune.set_pin(2, :own(5))
  tune.pick(:edition(:a))
  expect tune.notes.map(note => note.pin) == [:edition(:a), :edition(:a), :own(5)]
  tune.pick(:edition(:b))
  expect tune.notes.map(note => note.pin) == [:edition(:b), :edition(:b), :own(5)]
  expect tune.picked() == :edition(:b)
  tune.set_pin(1, :edition(:a))
  expect tune.picked() is none
  tune.pick(:best_fit)
  expect tune.notes.map(note => note.pin) == [:free, :free, :own(5)]
}

test "a phrase isn't picked while an implied finger is free" {
  var tune = examples.phrase("C D E", "1-3", "234")
  for at in [0, 2] { tune.set_pin(at, :edition(:a)) }
  expect tune.picked() is none
  tune.set_pin(1, :edition(:a))
  expect tune.picked() == :edition(:a)
}

test "nothing is pinned to an edition that prints no finger in the phrase" {
  var tune = examples.phrase("C D", "1-", "--")
  tune.pick(:edition(:a))
  tune.set_pin(0, :edition(:b))
  expect tune.picked() == :edition(:a)
  tune.pick(:edition(:b))
  expect tune.notes.map(note => note.pin) == [:free, :free]
}
