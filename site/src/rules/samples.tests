// Notes for the tests of the rules.
import random
import ../lesson/examples
import ../lesson/phrase { Phrase }
import ../lesson/sheet { Sheet }
import ../lesson/written { WrittenNote }
import ../music/rhythm { Length, Symbol }
import ./model { passages }
import ./note { Note }

// Nothing is implied here, so a blank stays one.
pub fn notes_of(typed: Str, a: Str, b: Str, lifts: [Int] = []) -> List<Note> {
  examples.phrase(typed, a, b, lifts: lifts).notes
    .map(note => Note { pitch: note.pitch, a: note.a, b: note.b, is_connected: note.is_connected })
}

pub fn as_written(note: Note) -> WrittenNote {
  WrittenNote {
    pitch: note.pitch,
    a: note.printed(:a),
    b: note.printed(:b),
    pin: note.pin,
    is_connected: note.is_connected,
  }
}

pub fn in_crotchets(notes: [WrittenNote]) -> Phrase {
  Phrase { notes, rhythm: notes.map(_ => Symbol.note(Length {})) }
}

// Three phrases with few printed fingers, and pins of every kind. Some have only one edition.
pub fn sparse_passage(seed: u64) -> Sheet {
  var dice = random.new(seed), phrases = List<Phrase>()
  drawn = passages(seed)
  for (_, notes) in drawn[..3] {
    (missing, anchor) = (dice.below(6), dice.below(notes.size))
    var sparse = List<WrittenNote>()
    for at, note in notes {
      sparse.push(WrittenNote {
        ..as_written(note),
        a: if missing != 0 and (at == anchor or dice.below(4) == 0) {
          note.a else note.b
        } else {
          none
        },
        b: if missing != 1 and (at == anchor or dice.below(4) == 0) {
          note.b else note.a
        } else {
          none
        },
        pin: :free,
      })
    }

    var tune = in_crotchets(sparse)
    for at, note in notes { tune.set_pin(at, note.pin) }
    phrases.push(tune)
  }

  Sheet { hand: drawn[0].0, phrases }
}

// Passages of five short phrases on three tunes, most of them connected. A tune that comes back has
// pins of its own, and sometimes another printed finger.
pub fn repeating_passages(seed: u64) -> List<Sheet> {
  var dice = random.new(seed)
  passages(seed)[..4].map(((hand, notes)) => {
    tunes = [notes[..2], notes[2..4], notes[4..if dice.below(4) == 0 { 7 } else { 5 }]]
    phrases = List.filled_by(5, _ => {
      var written = tunes[dice.below(3)].map(note => WrittenNote { ..as_written(note), pin: :free })
      written[0].is_connected = dice.below(4) > 0
      if dice.below(4) == 0 { written[0].a = dice.below(5) + 1 }
      var tune = in_crotchets(written)
      for at in 0..tune.notes.size {
        match dice.below(10) {
          0 => tune.set_pin(at, :edition(:a))
          1 | 2 => tune.set_pin(at, :edition(:b))
          3 => tune.set_pin(at, :own(dice.below(5) + 1))
          else => {}
        }
      }

      tune
    })

    Sheet { hand, phrases }
  })
}
