const middle_c = Pitch { letter: :c, octave: 4 }

fn names(typed: Str) -> Text {
  read(typed, middle_c).pitches.map(pitch => pitch.name()).join(" ")
}

test "a note with no octave is the nearest one" {
  expect names("c f b e") == "C4 F4 B4 E5"
  expect names("C G C5 bb b") == "C4 G3 C5 B♭4 B4"
}

test "it reads what a Chinese input method types" {
  expect names("Ｃ４，Ｆ＃、g♭\u{3000}A") == "C4 F♯4 G♭4 A4"
  expect write(read("F♯\u{ff0f}４。", middle_c)) == "F#4/4."
}

test "a length lasts until the next, and a doubled bar line is one" {
  (quaver, dotted) = (Length { value: :quaver }, Length { is_dotted: true })
  expect read("| C/8 D|| r/4. E |", middle_c).rhythm
    == [:bar, :note(quaver), :note(quaver), :bar, :rest(dotted), :note(dotted), :bar]
}

test "a mistake names its word" {
  expect names("C H") fails Mistake.not_a_note("H")
  expect names("CDE") fails Mistake.not_a_note("CDE")
  expect names("F+4") fails Mistake.not_a_note("F+4")
  expect names("音") fails Mistake.not_a_note("音")
  expect names("C /8") fails Mistake.not_a_note("/8")
  expect names("C/3") fails Mistake.not_a_length("C/3")
  expect names("C8 D") fails Mistake.off_the_piano("D")
  expect names("Ab0") fails Mistake.off_the_piano("Ab0")
  expect names("C44") fails Mistake.off_the_piano("C44")
}

test "it writes no more than was typed" {
  typed = "D5 G4/8 A B C | D/4. r/8 F#"
  expect write(read(typed, middle_c)) == typed
}

test "what's written reads back the same" (sounds: List<(Pitch?, Length, Bool)>, near: Pitch) {
  var melody = Melody {}
  for (sound, length, ends_bar) in sounds {
    if sound is some(pitch) and keys.is_on_piano(pitch.key()) {
      melody.pitches.push(pitch)
      melody.rhythm.push(:note(length))
    } else {
      melody.rhythm.push(:rest(length))
    }

    if ends_bar { melody.rhythm.push(:bar) }
  }

  expect read(write(melody), near) == melody
}
