// Reads and writes a melody as it's typed, such as "D5 G4/8 A B C | D/4 r".
import json { Json }
import ./keys
import ./pitch { Accidental, Letter, Octave, Pitch }
import ./rhythm { Length, Symbol, Value }

// There's a pitch for each note in the rhythm.
pub data Melody {
  pitches: List<Pitch> = [],
  rhythm: List<Symbol> = [],
  restated: List<Restated> = [],
}

// An octave or a length that was typed though it would have been assumed, by its place in the
// rhythm. It keeps its note as it is when an earlier one is edited.
pub type Restated = octave(Int) | length(Int)
pub Restated is Json

pub type Mistake = not_a_note(Text) | not_a_length(Text) | off_the_piano(Text)

pub fn Mistake.message(self) -> Text {
  match self {
    :not_a_note(word) =>
      "“{word}” isn’t a note. Write notes like C4, F# or Bb, with spaces between."
    :not_a_length(word) => "“{word}” has an unknown length. Use /1, /2, /4, /8 or /16."
    :off_the_piano(word) => "“{word}” is off the end of the piano."
  }
}

const full_width_offset = 0xFEE0

// A Chinese input method types full-width letters, digits and punctuation. This turns them into
// ASCII, and makes commas into spaces.
pub fn tidy(typed: Str) -> Text {
  var plain = ""
  for character in typed.chars {
    plain.push_char(match character {
      ',' | '，' | '、' | '\u{3000}' | '\u{A0}' => ' '
      '。' => '.'
      '♯' => '#'
      '♭' => 'b'
      '–' | '—' => '-'
      '！'..='～' => Char.of(u32(character) - full_width_offset) else character
      else => character
    })
  }

  plain
}

// A note with no octave is the nearest one to the note before, or at first to `near`. One with no
// length is as long as the one before.
pub fn read(typed: Str, near: Pitch) -> Melody {
  var melody = Melody {}, length = Length {}
  spaced = tidy(typed).replace("|", " | ")
  for word in spaced.words() {
    if word == "|" {
      if melody.rhythm.last() != :bar { melody.rhythm.push(:bar) }
      continue
    }

    (name, suffix) = word.cut('/')
    if suffix is some(digits) {
      given = read_length(digits) else fail Mistake.not_a_length(word)
      if given == length { melody.restated.push(:length(melody.rhythm.size)) }
      length = given
    }

    if name == "r" or name == "R" {
      melody.rhythm.push(:rest(length))
      continue
    }

    pitch = read_pitch(name, melody.pitches.last() else near) else fail Mistake.not_a_note(word)
    has_octave = name[name.size - 1].is_digit()
    if has_octave and is_octave_assumed(pitch, melody.pitches.last()) {
      melody.restated.push(:octave(melody.rhythm.size))
    }

    melody.pitches.push(pitch)
    melody.rhythm.push(:note(length))
  }

  melody
}

fn read_length(digits: Str) -> Length? {
  number = try (digits.strip_suffix(".") else digits).parse_digits(10)
  value = try Value.all.first_where(value => value.number == number)
  Length { value, is_dotted: digits.ends_with(".") }
}

fn read_pitch(name: Str, near: Pitch) -> Pitch? {
  letter = try Letter.from_name(name.first_bytes(1).lower_ascii())
  accidental: Accidental = match name.get(1) {
    some('#') => :sharp
    some('b') => :flat
    else => :natural
  }

  digits = name[1 + accidental.typed.size..]
  number = if digits.is_empty() { near.nearest_octave(letter) } else { try digits.parse_digits(10) }
  pitch = Pitch {
    letter,
    accidental,
    octave: Octave.of(number) else fail Mistake.off_the_piano(name),
  }

  if not keys.is_on_piano(pitch.key()) { fail Mistake.off_the_piano(name) }
  pitch
}

// This has the octaves and lengths that were typed, and the first note's octave in any case.
pub fn write(melody: Melody) -> Text {
  var words = List<Text>(), last_length = Length {}, written = 0
  for at, symbol in melody.rhythm {
    var word = if symbol == :bar { "|" } else { "r" }
    if symbol is :note(_) {
      pitch = melody.pitches[written]
      word = "{pitch.letter.name.upper_ascii()}{pitch.accidental.typed}"
      is_assumed = is_octave_assumed(pitch, melody.pitches.get(written - 1))
      if not is_assumed or melody.restated.has(:octave(at)) { word.add("{pitch.octave}") }
      written += 1
    }

    if symbol is :note(length) | :rest(length) {
      if length != last_length or melody.restated.has(:length(at)) { word.add(length_text(length)) }
      last_length = length
    }

    words.push(word)
  }

  words.join(" ")
}

fn is_octave_assumed(pitch: Pitch, before: Pitch?) -> Bool {
  before is some(near) and near.nearest_octave(pitch.letter) == pitch.octave
}

fn length_text(length: Length) -> Text {
  if length.is_dotted { "/{length.value.number}." } else { "/{length.value.number}" }
}
