// Passages to try. The tunes are real, and the editions are made up.
import ../music/notation
import ../music/pitch { Pitch }
import ../rules/hand { Hand, Preset }
import ./fingering
import ./passage { Passage }
import ./phrase { Phrase }
import ./written { WrittenNote }

// Neither edition fits this hand by itself, and together they do.
pub fn minuet() -> Passage {
  Passage {
    title: "Minuet in G",
    pupil: "Hei Tung",
    name_of_a: "Blue book",
    name_of_b: "Orange book",
    hand: Hand { side: :right, reach: Preset.medium.reach },
    phrases: [
      phrase(
        "D5 G4/8 A B C | D/4 G4 G | E5 C/8 D E F# | G/4 G4 G |",
        "5 1234 | 5 1 1 | 3 1234 | 5 1 1",
        "4 1231 | 3 1 1 | 5 3123 | 4 1 1",
        lifts: [14],
      ),
      phrase(
        "C5 D/8 C B A | B/4 C/8 B A G | F#/4 G/8 A B G | A/2. |",
        "3 4321 | 4 5432 | 1 2342 | 3",
        "4 5432 | 3 4321 | 2 1231 | 2",
      ),
    ],
  }
}

// Two pins here leave no playable join.
pub fn fur_elise() -> Passage {
  var opening = phrase("E5/16 D# | E D# E B D C | A/8 r/16", "54 | 545243 | 1", "43 | 434132 | 1")
  opening.set_pin(3, :edition(:a))
  opening.set_pin(4, :edition(:b))
  Passage {
    title: "Für Elise",
    pupil: "Chun Yin",
    hand: Hand { side: :right, reach: Preset.large.reach },
    phrases: [
      opening,
      phrase(
        "C4/16 E A | B/8 r/16 E4 G# B | C/8 r/4 |",
        "124 | 5 124 | 5",
        "134 | 5 123 | 4",
        lifts: [4],
      ),
    ],
  }
}

pub fn left_hand_scale() -> Passage {
  Passage {
    title: "B♭ major scale",
    pupil: "Hei Tung",
    hand: Hand { side: :left, reach: Preset.medium.reach },
    phrases: [
      phrase(
        "Bb2/8 C D Eb F G A Bb | A G F Eb D C Bb/4 |",
        "3214 3212 | 1234 123",
        "5432 1321 | 2312 345",
      ),
    ],
  }
}

pub fn all() -> List<Passage> { [minuet(), fur_elise(), left_hand_scale()] }

// The hand lifts before the first note, and before those that `lifts` lists.
pub fn phrase(notes: Str, a: Str, b: Str, lifts: [Int] = []) -> Phrase {
  (melody, in_a, in_b) = (
    notation.read(notes, Pitch { letter: :c, octave: 4 }),
    fingering.read(a),
    fingering.read(b),
  ) catch _ {
    panic("an example is mistyped")
  }

  Phrase {
    notes: List.filled_by(melody.pitches.size, at => WrittenNote {
      pitch: melody.pitches[at],
      a: in_a[at],
      b: in_b[at],
      is_connected: at > 0 and not lifts.has(at),
    }),
    rhythm: melody.rhythm,
    restated: melody.restated,
  }
}
