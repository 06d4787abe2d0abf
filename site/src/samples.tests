// The hand, notes and passages that tests start from.
import random
import ./lesson/draft { Draft }
import ./lesson/examples
import ./lesson/passage { Passage }
import ./lesson/phrase { Phrase }
import ./lesson/written { WrittenNote }
import ./music/pitch { Accidental, Letter, Pitch }
import ./music/rhythm { Length, Symbol }
import ./rules/hand { Finger, Hand, Preset, Side }
import ./rules/model { reaches }
import ./rules/note { Note, Pin }

// The right hand of a child of 7 to 9.
pub const child = Hand { side: :right, reach: Preset.medium.reach }

// The form for a phrase that starts near middle C.
pub fn typed(notes: Str, a: Str, b: Str) -> Draft {
  Draft { near: Pitch { letter: :c, octave: 4 }, notes, a, b }
}

// Nothing is implied here, so a blank stays one.
pub fn notes_of(tune: Str, a: Str, b: Str, lifts: [Int] = []) -> List<Note> {
  examples.phrase(tune, a, b, lifts: lifts).notes
    .map(note => Note { pitch: note.pitch, a: note.a, b: note.b, is_connected: note.is_connected })
}

pub fn as_written(note: Note) -> WrittenNote {
  WrittenNote {
    pitch: note.pitch,
    a: note.printed(:a),
    b: note.printed(:b),
    pin: note.pin,
    is_connected: note.is_connected,
  }
}

pub fn in_crotchets(notes: [WrittenNote]) -> Phrase {
  Phrase { notes, rhythm: notes.map(_ => Symbol.note(Length {})) }
}

// Short passages for either hand, with black keys, blanks, lifts and every kind of pin.
pub fn passages(seed: u64) -> List<(Hand, List<Note>)> {
  var dice = random.new(seed)
  List.filled_by(20, _ => {
    hand = Hand { side: Side.all[dice.below(2)], reach: Preset.all[dice.below(4)].reach }
    var notes: List<Note> = [Note { pitch: Pitch { letter: :b, octave: 3 }, a: 2, b: 3 }]
    for at in 0..7 { notes.push(next_note(edit dice, hand, notes[at])) }
    (hand, notes[1..].list())
  })
}

fn next_note(edit dice: random.Rng, hand: Hand, last: Note) -> Note {
  degree = last.pitch.degree() + dice.below(7) - 3
  pitch = Pitch {
    letter: Letter.all[degree % 7],
    accidental: if dice.below(3) == 0 { Accidental.all[dice.below(3)] } else { :natural },
    octave: degree / 7,
  }

  a = next_finger(edit dice, hand, last.pitch, last.a, pitch)
  b = next_finger(edit dice, hand, last.pitch, last.b, pitch)
  blank = dice.below(12)
  pin: Pin = match dice.below(8) {
    0 if blank != 0 => :edition(:a)
    1 if blank != 1 => :edition(:b)
    2 | 3 => :own(dice.below(5) + 1)
    else => :free
  }

  Note {
    pitch,
    a: if blank == 0 { none } else { a },
    b: if blank == 1 { none } else { b },
    pin,
    is_connected: dice.below(10) > 0,
  }
}

// An edition mostly fits the hand. If it didn't, no blockage would be longer than two notes.
fn next_finger(edit dice: random.Rng, hand: Hand, from: Pitch, last: Finger?, to: Pitch) -> Finger {
  fitting = [1, 2, 3, 4, 5].filter(finger => reaches(hand, from, last else 3, to, finger))
  if fitting.is_empty() or dice.below(5) == 0 { return dice.below(5) + 1 }
  fitting[dice.below(fitting.size)]
}

// Three phrases with few printed fingers, and pins of every kind. Some have only one edition.
pub fn sparse_passage(seed: u64) -> Passage {
  var dice = random.new(seed), phrases = List<Phrase>()
  drawn = passages(seed)
  for (_, notes) in drawn[..3] {
    (missing, anchor) = (dice.below(6), dice.below(notes.size))
    var sparse = List<WrittenNote>()
    for at, note in notes {
      sparse.push(WrittenNote {
        ..as_written(note),
        a: if missing != 0 and (at == anchor or dice.below(4) == 0) {
          note.a else note.b
        } else {
          none
        },
        b: if missing != 1 and (at == anchor or dice.below(4) == 0) {
          note.b else note.a
        } else {
          none
        },
        pin: :free,
      })
    }

    var tune = in_crotchets(sparse)
    for at, note in notes { tune.set_pin(at, note.pin) }
    phrases.push(tune)
  }

  Passage { hand: drawn[0].0, phrases }
}

// Passages of five short phrases on three tunes, most of them connected. A tune that comes back has
// pins of its own, and sometimes another printed finger.
pub fn repeating_passages(seed: u64) -> List<Passage> {
  var dice = random.new(seed)
  passages(seed)[..4].map(((hand, notes)) => {
    tunes = [notes[..2], notes[2..4], notes[4..if dice.below(4) == 0 { 7 } else { 5 }]]
    phrases = List.filled_by(5, _ => {
      var written = tunes[dice.below(3)].map(note => WrittenNote { ..as_written(note), pin: :free })
      written[0].is_connected = dice.below(4) > 0
      if dice.below(4) == 0 { written[0].a = dice.below(5) + 1 }
      var tune = in_crotchets(written)
      for at in 0..tune.notes.size {
        match dice.below(10) {
          0 => tune.set_pin(at, :edition(:a))
          1 | 2 => tune.set_pin(at, :edition(:b))
          3 => tune.set_pin(at, :own(dice.below(5) + 1))
          else => {}
        }
      }

      tune
    })

    Passage { hand, phrases }
  })
}
