// A note's pitch as it's written, which tells F♯ from G♭.
import json { Json }
import ./keys { Key }

pub table Letter | semitone: Int {
  c              | 0
  d              | 2
  e              | 4
  f              | 5
  g              | 7
  a              | 9
  b              | 11
}

pub table Accidental | shift: Int | sign: Str | typed: Str {
  flat               | -1         | "♭"       | "b"
  natural            | 0          | ""        | ""
  sharp              | 1          | "♯"       | "#"
}

pub type Octave = Int where 0 <= it <= 8

pub data Pitch { letter: Letter, accidental: Accidental = :natural, octave: Octave }
pub Pitch is Json

pub fn Pitch.key(self) -> Key { 12 * (@octave + 1) + @letter.semitone + @accidental.shift }

// How many lines and spaces the note is above C0.
pub fn Pitch.degree(self) -> Int { 7 * @octave + Int(@letter) }

pub fn Pitch.name(self) -> Text { "{@letter.name.upper_ascii()}{@accidental.sign}{@octave}" }

// The octave that puts a letter within a fourth of this pitch.
pub fn Pitch.nearest_octave(self, letter: Letter) -> Int {
  claim -3 <= 7 * result + Int(letter) - @degree() <= 3

  (@degree() - Int(letter) + 3).floor_div(7)
}

expect Pitch { letter: :c, octave: 4 }.key() == 60
expect Pitch { letter: :c, accidental: :flat, octave: 4 }.key() == 59
expect Pitch { letter: :f, accidental: :sharp, octave: 5 }.name() == "F♯5"
