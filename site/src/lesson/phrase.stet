// A phrase is what the teacher types in one go, and what she picks from an edition.
import json { Json }
import ../music/notation { Melody }
import ../music/rhythm { Symbol, count_notes }
import ../rules/note { Note }
import ../rules/tracks { Edition }

pub data Phrase { notes: List<Note>, rhythm: List<Symbol> }
  where notes.size >= 1 and notes.size == count_notes(rhythm)

pub Phrase is Json

pub type Pick = best_fit | edition(Edition)

pub fn Phrase.melody(self) -> Melody {
  Melody { pitches: @notes.map(note => note.pitch), rhythm: @rhythm }
}

// Pins every note that the edition numbers, and frees the rest. The teacher's own fingers stay.
pub fn Phrase.pick(edit self, pick: Pick) {
  claim @notes.size == old @notes.size
  claim every at, before in old @notes {
    if before.pin is :own(_) { @notes[at] == before }
  }

  // Any other note is pinned to the edition if that numbers it, and is otherwise free.
  claim every at, before in old @notes {
    if before.pin is not :own(_) {
      match pick {
        :edition(:a) if before.a is not none => @notes[at].pin == :edition(:a)
        :edition(:b) if before.b is not none => @notes[at].pin == :edition(:b)
        else => @notes[at].pin == :free
      }
    }
  }

  // Only pins change, so the pitches, printed fingers, lifts and rhythm are as she left them.
  claim every at, before in old @notes { @notes[at].is_same_but_for_pin(before) }
  claim @rhythm == old @rhythm

  @notes = @notes.map(note => with_pick(note, pick))
}

fn with_pick(take note: Note, pick: Pick) -> Note {
  if note.pin is :own(_) { return note }
  note.set_pin(:free)
  if pick is :edition(edition) { note.set_pin(:edition(edition)) }
  note
}

// This is none if the notes have been pinned one by one.
pub fn Phrase.picked(self) -> Pick? {
  // The button that's shown as pressed is true of every note.
  claim if result == :best_fit {
    every note in @notes { note.pin is not :edition(_) }
  }

  claim if result is some(:edition(edition)) {
    every note in @notes {
      note.pin == :edition(edition)
        or note.pin is :own(_)
        or (note.pin == :free and note.printed(edition) is none)
    }
  }

  picks: List<Pick> = [:best_fit, :edition(:a), :edition(:b)]
  picks.first_where(pick => @notes.all(note => with_pick(note, pick) == note))
}
