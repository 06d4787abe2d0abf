fn filled(notes: Str, fingers: Str, side: Side) -> Text {
  melody = notation.read(notes, Pitch { letter: :c, octave: 4 })
  write(fill_blanks(read(fingers), melody.pitches, side), melody.rhythm)
}

expect read("12 -|３，5") == [1, 2, none, 3, 5]
expect read("1–—－") == [1, none, none, none]
expect read("1 6") fails NotAFinger { typed: '6' }
expect read("0") fails NotAFinger { typed: '0' }

test "blanks are filled from the hand's position" {
  expect filled("C D F | E C", "1 - - - 2", :right) == "1 2 4 | 3 2"
  expect filled("C D F", "5 - -", :left) == "5 4 2"
}

test "a blank stays where no finger is implied" {
  expect filled("C D E F", "- 4 - -", :right) == "- 4 5 -"
  expect filled("C C#", "2 -", :right) == "2 -"
}
