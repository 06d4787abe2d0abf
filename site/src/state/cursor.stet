// The note that the teacher is looking at.
import ../rules/note { Pin }
import ./desk

var wanted = 0

// The passage may have got shorter since the note was chosen.
pub live at = max(0, min(@wanted, desk.notes.size - 1))

pub fn go_to(note: Int) {
  if not (0 <= note < desk.notes.size) { return }
  @wanted = note
  Window.scroll_into_view("note-{note + 1}")
}

pub fn step(notes: Int) { go_to(@at + notes) }

pub fn pin(to: Pin) { desk.set_pin(@at, to) }
