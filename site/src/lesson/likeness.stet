// Finds the phrases that repeat an earlier one, and compares their fingers.
import ../rules/note { Choice }
import ../rules/repeats { Repeat }
import ./phrase { Phrase }
import ./sheet { Sheet }

// A repeat's original, counted from 0, and how many of their fingers differ.
pub data Likeness { original: Int, differences: Int }

// The first phrase with this one's keys, if that's an earlier one.
pub fn original_of(sheet: Sheet, phrase: Int) -> Int? {
  sheet.phrases[..phrase].find_where(earlier => has_same_keys(earlier, sheet.phrases[phrase]))
}

fn has_same_keys(one: Phrase, other: Phrase) -> Bool {
  if one.notes.size != other.notes.size { return false }
  for at, note in one.notes {
    if note.pitch.key() != other.notes[at].pitch.key() { return false }
  }

  true
}

pub fn repeats_in(sheet: Sheet) -> List<Repeat> {
  var repeats = List<Repeat>()
  for index, phrase in sheet.phrases {
    original = original_of(sheet, index) else continue
    repeats.push(Repeat {
      original: sheet.first_note_of(original),
      first: sheet.first_note_of(index),
      size: phrase.notes.size,
    })
  }

  repeats
}

// `choices` is the whole passage's combined fingering. This is none unless the phrase is a repeat.
pub fn likeness_of(sheet: Sheet, phrase: Int, choices: [Choice]) -> Likeness? {
  original = try original_of(sheet, phrase)
  (here, there) = (sheet.first_note_of(phrase), sheet.first_note_of(original))
  var differences = 0
  for i in 0..sheet.phrases[phrase].notes.size {
    if choices[here + i].finger != choices[there + i].finger { differences += 1 }
  }

  Likeness { original, differences }
}
