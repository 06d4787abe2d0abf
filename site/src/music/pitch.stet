// A note's pitch as it's written, which tells F♯ from G♭.
import json { Json }
import ./keys { Key }

pub table Letter | semitone: Int {
  c              | 0
  d              | 2
  e              | 4
  f              | 5
  g              | 7
  a              | 9
  b              | 11
}

pub table Accidental | shift: Int | sign: Str | typed: Str {
  flat               | -1         | "♭"       | "b"
  natural            | 0          | ""        | ""
  sharp              | 1          | "♯"       | "#"
}

pub type Octave = Int where 0 <= it <= 8

pub data Pitch { letter: Letter, accidental: Accidental = :natural, octave: Octave }
pub Pitch is Json

pub fn Pitch.key(self) -> Key { 12 * (@octave + 1) + @letter.semitone + @accidental.shift }

// How many lines and spaces the note is above C0.
pub fn Pitch.degree(self) -> Int { 7 * @octave + Int(@letter) }

pub fn Pitch.name(self) -> Text { "{@letter.name.upper_ascii()}{@accidental.sign}{@octave}" }

// The octave that puts a letter within a fourth of this pitch.
pub fn Pitch.nearest_octave(self, letter: Letter) -> Int {
  claim -3 <= 7 * result + Int(letter) - @degree() <= 3

  (@degree() - Int(letter) + 3).floor_div(7)
}

// A written note is on the key that a pianist would play for it.
pub proof fn is_on_its_key(pitch: Pitch) {
  spec natural = Pitch { ..pitch, accidental: :natural }.key()
  spec steps_from_middle_c = pitch.degree() - Pitch { letter: :c, octave: 4 }.degree()

  // Each line or space of the staff is one white key further along.
  claim not keys.is_black(natural)
  claim keys.position(natural) - keys.position(60) == 2 * steps_from_middle_c

  // A sharp is the very next key up, and a flat the next one down.
  claim if pitch.accidental == :sharp { pitch.key() == natural + 1 }
  claim if pitch.accidental == :flat { pitch.key() == natural - 1 }
}

expect Pitch { letter: :c, octave: 4 }.key() == 60
expect Pitch { letter: :c, accidental: :flat, octave: 4 }.key() == 59
expect Pitch { letter: :f, accidental: :sharp, octave: 5 }.name() == "F♯5"
