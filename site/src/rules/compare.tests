import ../lesson/examples
import ./hand { Preset }

const child = Hand { side: :right, reach: Preset.medium.reach }

test "a fingering's marks are found in order, and a blank earns none" {
  notes = examples.phrase("C F F# G C6 D", "1 2 1 1 - 1", "111111").notes
  expect marks_in(child, notes, notes.map(note => note.a))
    == [:stretch, :crossing, :black_key, :beyond]
}

test "a crossover can be open one way and shut the other" {
  notes = examples.phrase("C E F", "1 3 4", "3 2 1").notes
  expect crossover(child, notes[0], notes[1], :b) == :smooth
  expect crossover(child, notes[0], notes[1], :a) is none
  expect crossover(child, notes[1], notes[2], :b) == :effortful
}

test "any crossover is smooth where the hand lifts" {
  notes = examples.phrase("C E", "1 3", "3 2", lifts: [1]).notes
  expect crossover(child, notes[0], notes[1], :a) == :smooth
}
