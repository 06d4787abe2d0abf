import ./examples

test "a pick pins what its edition numbers, and leaves the teacher's own fingers" {
  var tune = examples.phrase("C D E", "1 2 3", "2 - 4")
  expect tune.picked() == :best_fit
  tune.notes[2].set_pin(:own(5))
  tune.pick(:edition(:a))
  expect tune.notes.map(note => note.pin) == [:edition(:a), :edition(:a), :own(5)]
  tune.pick(:edition(:b))
  expect tune.notes.map(note => note.pin) == [:edition(:b), :free, :own(5)]
  expect tune.picked() == :edition(:b)
  tune.notes[1].set_pin(:edition(:a))
  expect tune.picked() is none
  tune.pick(:best_fit)
  expect tune.notes.map(note => note.pin) == [:free, :free, :own(5)]
}
