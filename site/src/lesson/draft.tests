fn typed(notes: Str, a: Str, b: Str) -> Draft {
  Draft { near: Pitch { letter: :c, octave: 4 }, notes, a, b }
}

fn complaint(notes: Str, a: Str, b: Str) -> (Field, Text)? {
  problem = try typed(notes, a, b).problem()
  (problem.field, problem.message)
}

test "each problem says where it is" {
  expect complaint("r |", "", "") == (:notes, "Type at least one note.")
  expect complaint("C D", "1", "12") == (:fingers(:a), "That’s 1 finger for 2 notes.")
  expect complaint("C D", "12", "123") == (:fingers(:b), "That’s 3 fingers for 2 notes.")
  expect complaint("C D", each("", "--", " | "), each("", "--"))
    == (:fingers(:b), "Give at least one finger in one edition.")
  expect complaint("C D", "16", "12")
    == (:fingers(:a), "“6” isn’t a finger. Use 1 to 5, or - for a blank.")
  expect complaint("C D", "1-", "-3") is none
  expect complaint("C D", "1-", "2-") is none
}

test "an empty field is all blanks, and is empty again when the phrase is edited" {
  tune = typed("C D | E", "", "-2-").phrase()
  expect tune == typed("C D | E", "---", "-2-").phrase()
  expect Draft.of(tune).a == "" and Draft.of(tune).b == "- 2 | -"
}

test "the hand lifts at a rest, and not at a bar line" {
  notes = typed("C | D r | E F", "1234", "1234").phrase().notes
  expect notes.map(note => note.is_connected) == [false, true, false, true]
}

expect typed("C D E/ F", "", "").melody_so_far().pitches.size == 2
