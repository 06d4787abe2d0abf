// Finds the phrases that repeat an earlier one, and compares their fingers.
import ../music/keys { Key }
import ../rules/hand { Finger }
import ../rules/note { Choice }
import ../rules/repeats { Repeat }
import ./passage { Passage }
import ./phrase { Phrase }

// A repeat's original, counted from 0, and how many of their fingers differ.
pub data Likeness { original: Int, differences: Int }

spec fn keys_of(phrase: Phrase) -> [Key] { phrase.notes.map(note => note.pitch.key()) }

// The first phrase with this one's keys, if that's an earlier one.
pub fn original_of(passage: Passage, phrase: Int) -> Int? {
  require 0 <= phrase < passage.phrases.size
  spec tune = keys_of(passage.phrases[phrase])
  claim (result is none)
    == (every earlier in 0..phrase { keys_of(passage.phrases[earlier]) != tune })
  claim if result is some(original) {
    0 <= original < phrase
      and keys_of(passage.phrases[original]) == tune
      and (every earlier in 0..original { keys_of(passage.phrases[earlier]) != tune })
  }

  passage.phrases[..phrase].find_where(earlier => has_same_keys(earlier, passage.phrases[phrase]))
}

fn has_same_keys(one: Phrase, other: Phrase) -> Bool {
  claim result == (keys_of(one) == keys_of(other))

  if one.notes.size != other.notes.size { return false }
  for at, note in one.notes {
    if note.pitch.key() != other.notes[at].pitch.key() { return false }
  }

  true
}

pub fn repeats_in(passage: Passage) -> List<Repeat> {
  claim result.is_empty()
    == (every phrase in 0..passage.phrases.size { original_of(passage, phrase) is none })

  var repeats = List<Repeat>()
  for index, phrase in passage.phrases {
    original = original_of(passage, index) else continue
    repeats.push(Repeat {
      original: passage.first_note_of(original),
      first: passage.first_note_of(index),
      size: phrase.notes.size,
    })
  }

  repeats
}

// The finger on note `i` of a phrase.
spec fn finger_of(passage: Passage, choices: [Choice], phrase: Int, i: Int) -> Finger? {
  if not (0 <= phrase < passage.phrases.size) { return none }
  choices.get(passage.phrases[..phrase].sum(earlier => earlier.notes.size) + i)?.finger
}

// `choices` is the whole passage's combined fingering. This is none unless the phrase is a repeat.
pub fn likeness_of(passage: Passage, phrase: Int, choices: [Choice]) -> Likeness? {
  claim result?.original == original_of(passage, phrase)

  // No difference is counted just when every finger is the same as the original's.
  claim if result is some(found) {
    (found.differences == 0) == (every i in 0..passage.phrases[phrase].notes.size {
      finger_of(passage, choices, phrase, i) == finger_of(passage, choices, found.original, i)
    })
  }

  original = try original_of(passage, phrase)
  (here, there) = (passage.first_note_of(phrase), passage.first_note_of(original))
  var differences = 0
  for i in 0..passage.phrases[phrase].notes.size {
    if choices[here + i].finger != choices[there + i].finger { differences += 1 }
  }

  Likeness { original, differences }
}
