import ../music/notation

fn staff_of(typed: Str, side: Side = :right) -> Staff {
  melody = notation.read(typed, Pitch { letter: :c, octave: 4 })
  engrave(Line { first: 0, rhythm: melody.rhythm }, melody.pitches, side, 800.0, 60.0)
}

test "notes sit on their lines, in either clef" {
  expect staff_of("E4 B4 F5").heads.map(head => head.y) == [36.0, 18.0, 0.0]
  expect staff_of("G2 D3 A3", side: :left).heads.map(head => head.y) == [36.0, 18.0, 0.0]
  expect staff_of("C4", side: :left).clef == :bass and staff_of("C4").clef == :treble
  expect staff_of("C5", side: :left).clef == :treble and staff_of("C3").clef == :bass
}

test "notes off the staff get ledger lines" {
  expect staff_of("D4 C4 G3 G5 A5").heads.map(head => head.ledger_lines())
    == [[], [45.0], [45.0, 54.0], [], [-9.0]]
}

test "a sharp is undone by a natural, once" {
  expect staff_of("D# E D# D D").heads.map(head => head.sign) == ["♯", "", "♯", "♮", ""]
}

test "a stem points toward the middle of the staff, and a semibreve has none" {
  expect staff_of("E4 F5 C/1").stems.uprights.map(stem => stem.y2) == [8.0, 28.0]
}

test "quavers share a beam in fours, and one by itself has a flag" {
  drawn = staff_of("C/8 D E F G A | B r C/16").stems
  expect drawn.beams.size == 2 and drawn.flags.size == 3
}
