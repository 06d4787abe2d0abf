// Has each repeated phrase follow its original.
import ./fit { best_fit }
import ./hand { Finger, Hand }
import ./note { Note }

// The `size` notes from `first` on have the same keys as the earlier ones from `original` on.
pub data Repeat { original: Int, first: Int, size: Int }

// The finger that each note should get. Without a repeat, no finger is wanted more than another.
// The repeats are in the passage's order.
pub fn wanted_fingers(hand: Hand, notes: [Note], repeats: [Repeat]) -> List<Finger?> {
  claim if repeats.is_empty() {
    every finger in result { finger is none }
  }

  var wanted: List<Finger?> = List.filled(notes.size, none)
  if repeats.is_empty() { return wanted }

  // An original is pinned once it's settled, in this copy alone, so that nothing pulls it along.
  var held: List<Note> = copy notes
  for repeat in repeats {
    settle_original(hand, edit held, wanted, repeat)
    for i in 0..repeat.size {
      wanted[repeat.first + i] = held[repeat.original + i].pinned_finger()
    }
  }

  // A wanted finger can be outvoted, and a pin can't. So it's on the copy that the repeats and the
  // other phrases are fitted around the originals.
  best_fit(hand, held, wanted).map(choice => some(choice.finger))
}

// Pins every note of the original, to the fingers that it would get if nothing were pinned from the
// repeat on, or as nearly as the reach allows.
fn settle_original(hand: Hand, edit notes: List<Note>, wanted: [Finger?], repeat: Repeat) {
  (first, end) = (repeat.original, repeat.original + repeat.size)
  if notes[first..end].all(note => note.pin != :free) { return }

  (start, stop) = notes_that_affect(notes, first, end)
  unpinned = List.filled_by(stop - start, i => {
    if start + i < repeat.first {
      notes[start + i]
    } else {
      Note { ..notes[start + i], pin: :free }
    }
  })

  var choices = best_fit(hand, unpinned, wanted[start..stop])
  if unpinned != notes[start..stop] {
    to_keep: List<Finger?> = List.filled_by(stop - start, i => if first <= start + i < end {
      choices[i].finger
    } else {
      none
    })

    choices = best_fit(hand, notes[start..stop], to_keep)
  }

  for at in first..end {
    if choices[at - start].source is :edition(edition) { notes[at].set_pin(:edition(edition)) }
  }
}

// The start and end of the notes that are connected to these. No finger beyond a lift affects them,
// but the step over it has a share of an awkward key's effort, so there's one more on each side.
fn notes_that_affect(notes: [Note], first: Int, end: Int) -> (Int, Int) {
  var start = first, stop = end
  while start > 0 and notes[start].is_connected { start -= 1 }
  while stop < notes.size and notes[stop].is_connected { stop += 1 }
  (max(start - 1, 0), min(stop + 1, notes.size))
}
