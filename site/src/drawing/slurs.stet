// Works out which notes are slurred together.
import ../rules/note { Note }

// `first` and `last` are places in the passage.
pub data Slur { first: Int, last: Int }

spec fn lifts_before(notes: [Note], breaks: [Int], at: Int) -> Bool {
  at <= 0 or at >= notes.size or not notes[at].is_connected or breaks.has(at)
}

// The slur has all the notes from one lift to the next, and they aren't all on one key.
spec fn is_slurred(notes: [Note], breaks: [Int], slur: Slur) -> Bool {
  0 <= slur.first < slur.last < notes.size
    and lifts_before(notes, breaks, slur.first)
    and lifts_before(notes, breaks, slur.last + 1)
    and (every at in slur.first + 1..=slur.last { not lifts_before(notes, breaks, at) })
    and (any at in slur.first..=slur.last {
      notes[at].pitch.key() != notes[slur.first].pitch.key()
    })
}

// A slur covers each run of connected notes, unless it's all on one key. A run also stops before
// each of the notes in `breaks`.
pub fn slurs_over(notes: [Note], breaks: [Int] = []) -> List<Slur> {
  claim every slur: Slur { result.has(slur) == is_slurred(notes, breaks, slur) }

  // None can be read as a tie, since somewhere under each the melody moves to another key.
  claim every slur in result {
    any at in slur.first..slur.last { notes[at].pitch.key() != notes[at + 1].pitch.key() }
  }

  var slurs = List<Slur>(), first = 0
  for last in 0..notes.size {
    invariant 0 <= first <= last and lifts_before(notes, breaks, first)
    invariant every at in first + 1..=last { not lifts_before(notes, breaks, at) }
    invariant every slur: Slur {
      slurs.has(slur) == (is_slurred(notes, breaks, slur) and slur.last < last)
    }

    next = last + 1
    if next < notes.size and notes[next].is_connected and not breaks.has(next) { continue }
    is_one_key = notes[first..=last].all(note => note.pitch.key() == notes[first].pitch.key())
    if not is_one_key { slurs.push(Slur { first, last }) }
    first = next
  }

  slurs
}
