import ../samples { as_written, child, sparse_passage }
import ./examples

test "a note is known by its place in the whole passage" {
  at = each(0..32)
  var minuet = examples.minuet()
  minuet.set_pin(at, :own(2))
  expect minuet.notes().count(note => note.pin != :free) == 1
  expect minuet.notes()[at].pin == :own(2)
}

expect examples.minuet().first_note_of(1) == 16
expect examples.all().map(example => example.notes().size) == [32, 17, 15]
expect [0, 15, 16, 31].map(note => examples.minuet().phrase_of(note)) == [0, 0, 1, 1]

fn line_of(passage: Passage, edition: Edition) -> Text {
  passage.notes()
    .map(note => if note.finger_in(edition) is some(it) { "{it}" } else { "-" })
    .join("")
}

test "the hand stays where it was in the phrase before" {
  (up, down) = (examples.phrase("E4 F G", "3--", "---"), examples.phrase("F4 E D", "--1", "---"))
  passage = Passage { hand: child, phrases: [up, down] }
  expect line_of(passage, :a) == "345431" and line_of(passage, :b) == "------"
  expect line_of(Passage { hand: child, phrases: [down] }, :a) == "321"
}

test "an edition stays blank in a phrase where it prints nothing, and starts afresh after it" {
  phrases = [
    examples.phrase("E4 F G", "3--", "---"),
    examples.phrase("G4 G", "--", "-2"),
    examples.phrase("F4 E D", "--1", "4--"),
  ]
  passage = Passage { hand: child, phrases }
  expect line_of(passage, :a) == "345--321" and line_of(passage, :b) == "---12432"
}

test "pins, her own fingers and the other edition have no effect on an edition's line" (seed: u64) {
  passage = sparse_passage(seed)
  var changed = copy passage
  changed.change_notes((at, note) => note.pin = :own(at % 5 + 1))
  changed.change_notes((_, note) => note.b = 3)
  expect line_of(changed, :a) == line_of(passage, :a)
}

test "what's printed is all that's kept, and is never changed" (seed: u64) {
  passage = sparse_passage(seed)
  expect passage.notes().map(as_written) == passage.phrases.flat_map(tune => tune.notes)
}
