// A phrase is what the teacher types in one go, and what she picks from an edition.
import json { Json }
import ../music/notation { Melody, Restated }
import ../music/rhythm { Symbol, count_notes }
import ../rules/note { Pin }
import ../rules/tracks { Edition }
import ../rules/unfilled { UnfilledNote, print_of }
import ./lifts { Approach, approaches_to, with_approach }
import ./written { WrittenNote, can_be_fingered, is_numbered }

pub data Phrase { notes: List<WrittenNote>, rhythm: List<Symbol>, restated: List<Restated> = [] }
  where notes.size >= 1 and notes.size == count_notes(rhythm) and can_be_fingered(notes)

pub Phrase is Json { omits_defaults = true }

pub type Pick = best_fit | edition(Edition)

pub fn Phrase.melody(self) -> Melody {
  Melody { pitches: @notes.map(note => note.pitch), rhythm: @rhythm, restated: @restated }
}

pub fn Phrase.unfilled_notes(self) -> List<UnfilledNote> {
  claim result.size == @notes.size
  claim every at, written in @notes { written.is_kept_unfilled(result[at]) }

  // An edition gets a finger on every note if it prints any in the phrase, and otherwise on none.
  claim every note in result {
    (note.a != :unnumbered) == (any written in @notes { written.a is not none })
      and (note.b != :unnumbered) == (any written in @notes { written.b is not none })
  }

  (in_a, in_b) = (is_numbered(@notes, :a), is_numbered(@notes, :b))
  @notes.map(note => UnfilledNote {
    pitch: note.pitch,
    a: print_of(note.a, in_a),
    b: print_of(note.b, in_b),
    pin: note.pin,
    is_connected: note.is_connected,
  })
}

// Nothing can be pinned to an edition that prints no finger in the phrase.
pub fn Phrase.can_hold(self, pin: Pin) -> Bool {
  pin is not :edition(edition) or is_numbered(@notes, edition)
}

// A pin that the phrase can't hold leaves the note as it was.
pub fn Phrase.set_pin(edit self, at: Int, pin: Pin) {
  if @can_hold(pin) { @notes[at].pin = pin }
}

pub fn Phrase.approaches(self) -> List<Approach> { approaches_to(@notes, @rhythm) }

pub fn Phrase.set_connected(edit self, at: Int, is_connected: Bool) {
  @notes[at] = with_approach(@notes[at], lifts.chosen(@approaches()[at].gap, is_connected))
}

// Pins every note to the edition, or frees them if it has no fingers here. The teacher's own stay.
pub fn Phrase.pick(edit self, pick: Pick) {
  claim @notes.size == old @notes.size
  claim every at, before in old @notes {
    if before.pin is :own(_) { @notes[at] == before }
  }

  // Any other note is pinned if the edition prints a finger in the phrase, and is otherwise free.
  claim every at, before in old @notes {
    if before.pin is not :own(_) {
      match pick {
        :edition(:a) if any note in old @notes { note.a is not none } =>
          @notes[at].pin == :edition(:a)
        :edition(:b) if any note in old @notes { note.b is not none } =>
          @notes[at].pin == :edition(:b)
        else => @notes[at].pin == :free
      }
    }
  }

  // Only pins change, so the pitches, printed fingers, lifts and rhythm are as she left them.
  claim every at, before in old @notes {
    @notes[at] == WrittenNote { ..before, pin: @notes[at].pin }
  }

  claim @rhythm == old @rhythm and @restated == old @restated

  pin = @pin_for(pick)
  @notes = @notes.map(note => if note.pin is :own(_) { note } else { WrittenNote { ..note, pin } })
}

fn Phrase.pin_for(self, pick: Pick) -> Pin {
  if pick is :edition(edition) and is_numbered(@notes, edition) { :edition(edition) } else { :free }
}

// This is none if the notes have been pinned one by one.
pub fn Phrase.picked(self) -> Pick? {
  // The button that's shown as pressed is true of every note.
  claim if result == :best_fit {
    every note in @notes { note.pin is not :edition(_) }
  }

  claim if result is some(:edition(edition)) {
    every note in @notes { note.pin == :edition(edition) or note.pin is :own(_) }
  }

  picks: List<Pick> = [:best_fit, :edition(:a), :edition(:b)]
  picks.first_where(pick => {
    pin = @pin_for(pick)
    @notes.all(note => note.pin == pin or note.pin is :own(_))
  })
}
