import ../samples { child, notes_of }

test "a fingering's marks are found in order, and a blank earns none" {
  notes = notes_of("C F F# G C6 D", "1 2 1 1 - 1", "111111")
  expect marks_in(child, notes, notes.map(note => note.a))
    == [:stretch, :crossing, :black_key, :beyond]
}

test "a crossover can be open one way and shut the other" {
  notes = notes_of("C E F", "1 3 4", "3 2 1")
  expect crossover(child, notes[0], notes[1], :b) == :smooth
  expect crossover(child, notes[0], notes[1], :a) is none
  expect crossover(child, notes[1], notes[2], :b) == :effortful
}

test "any crossover is smooth where the hand lifts" {
  notes = notes_of("C E", "1 3", "3 2", lifts: [1])
  expect crossover(child, notes[0], notes[1], :a) == :smooth
}
