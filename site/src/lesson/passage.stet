// One passage, fingered for one pupil.
import json { Json }
import ../music/rhythm { Symbol, without_spare_bars }
import ../rules/hand { Hand }
import ../rules/implied { with_implied_fingers }
import ../rules/note { Note, Pin }
import ../rules/remedies { Remedy }
import ../rules/tracks { Edition }
import ../rules/unfilled { UnfilledNote }
import ./phrase { Phrase }
import ./written { WrittenNote }

pub data Passage {
  title: Text = "",
  pupil: Text = "",
  name_of_a: Text = "",
  name_of_b: Text = "",
  hand: Hand,
  phrases: List<Phrase> = [],
}

pub Passage is Json

pub fn Passage.heading(self) -> Text {
  if @title.is_blank() { "Untitled passage" } else { @title }
}

pub fn Passage.pupil_name(self) -> Text {
  if @pupil.is_blank() { "your pupil" } else { @pupil.trim() }
}

// Two pupils may have the same passage.
pub fn Passage.label(self) -> Text {
  if @pupil.is_blank() { @heading() } else { "{@heading()} · {@pupil_name()}" }
}

pub fn Passage.name_of(self, edition: Edition) -> Text {
  name = if edition == :a { @name_of_a } else { @name_of_b }
  if name.is_blank() { "Edition {edition.letter}" } else { name.trim() }
}

pub fn Passage.rename(edit self, edition: Edition, name: Str) {
  if edition == :a { @name_of_a = name } else { @name_of_b = name }
}

spec fn written_in(phrases: [Phrase]) -> [WrittenNote] { phrases.flat_map(phrase => phrase.notes) }

// The whole passage, with its implied fingers. Elsewhere, a note is known by its place in this
// list.
pub fn Passage.notes(self) -> List<Note> {
  spec written = written_in(@phrases)
  claim result.size == written.size
  claim every at, note in written { note.is_kept_in(result[at]) }

  var notes = List<UnfilledNote>()
  for i, phrase in @phrases {
    invariant notes.size == written_in(@phrases[..i]).size
    invariant every at, note in written_in(@phrases[..i]) { note.is_kept_unfilled(notes[at]) }

    notes.append(phrase.unfilled_notes())
  }

  with_implied_fingers(@hand, notes)
}

pub fn Passage.rhythm(self) -> List<Symbol> {
  without_spare_bars(@phrases.flat_map(phrase => phrase.rhythm))
}

pub fn Passage.first_note_of(self, phrase: Int) -> Int {
  @phrases[..min(phrase, @phrases.size)].sum(earlier => earlier.notes.size)
}

pub fn Passage.phrase_of(self, note: Int) -> Int {
  var end = 0
  for index, phrase in @phrases {
    end += phrase.notes.size
    if note < end { return index }
  }

  @phrases.size
}

pub fn Passage.change_notes(edit self, change: fn(Int, edit WrittenNote)) {
  var at = 0
  for edit phrase in @phrases {
    for i in 0..phrase.notes.size {
      change(at, edit phrase.notes[i])
      at += 1
    }
  }
}

// A passage with no notes has none to pin.
pub fn Passage.set_pin(edit self, at: Int, pin: Pin) {
  index = @phrase_of(at)
  if index < @phrases.size { @phrases[index].set_pin(at - @first_note_of(index), pin) }
}

pub fn Passage.set_connected(edit self, at: Int, is_connected: Bool) {
  index = @phrase_of(at)
  if index < @phrases.size {
    @phrases[index].set_connected(at - @first_note_of(index), is_connected)
  }
}

pub fn Passage.apply(edit self, remedy: Remedy) {
  match remedy {
    :unpin(places) => for at in places { @set_pin(at, :free) }
    :own(at, finger) => @set_pin(at, :own(finger))
    :lift(places) => for at in places { @set_connected(at, false) }
  }
}
