// Works out which notes are slurred together.
import ../rules/note { Note }

// `first` and `last` are places in the passage.
pub data Slur { first: Int, last: Int }

// A slur covers each run of connected notes.
pub fn slurs_over(notes: [Note]) -> List<Slur> {
  var slurs = List<Slur>(), first = 0
  for last in 0..notes.size {
    if last + 1 < notes.size and notes[last + 1].is_connected { continue }
    if first < last { slurs.push(Slur { first, last }) }
    first = last + 1
  }

  slurs
}
