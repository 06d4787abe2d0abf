import ./examples

test "a note is known by its place in the whole passage" {
  at = each(0..32)
  var minuet = examples.minuet()
  minuet.change_note(at, note => note.set_pin(:own(2)))
  expect minuet.notes().count(note => note.pin != :free) == 1
  expect minuet.notes()[at].pin == :own(2)
}

expect examples.minuet().first_note_of(1) == 16
expect examples.all().map(example => example.notes().size) == [32, 17, 15]
expect [0, 15, 16, 31].map(note => examples.minuet().phrase_of(note)) == [0, 0, 1, 1]
