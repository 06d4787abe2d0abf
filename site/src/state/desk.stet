// The sheet that's open, and all that follows from it.
import extra/undo { History }
import ../lesson/examples
import ../lesson/phrase { Pick }
import ../lesson/sheet { Sheet }
import ../rules/moves { Move, Touch }
import ../rules/note { Pin }
import ../rules/plan { combine, move_between }
import ../rules/remedies { Remedy, pins_to_blame }

pub var sheet = examples.minuet()
pub live notes = @sheet.notes()
pub live combined = combine(@sheet.hand, @notes)

pub live blamed =
  @combined.blockages.flat_map(blockage => pins_to_blame(@sheet.hand, @notes, blockage))

var history = History<Sheet>.new(max_steps: 200)
var last_field = ""
pub live can_undo = @history.can_undo()
pub live can_redo = @history.can_redo()

pub fn is_blocked(at: Int) -> Bool { @combined.blockages.any(blockage => blockage.has_note(at)) }

pub fn touch_at(at: Int) -> Touch { @notes[at].touch(@combined.choices[at].finger) }

// How the combined fingering gets to a note from the one before.
pub fn move_to(at: Int) -> Move {
  if not (0 < at < @notes.size) { return :lift }
  (first, second) = (@combined.choices[at - 1].finger, @combined.choices[at].finger)
  move_between(@sheet.hand, @notes[at - 1], first, @notes[at], second)
}

// Changes in a row to the same `field` are one step to undo, as in typing or dragging a slider.
pub fn change(make_change: fn(edit Sheet), field: Str = "") {
  before = @sheet
  make_change(edit @sheet)
  if @sheet == before { return }
  if field.is_empty() or field != @last_field { @history.record(before) }
  @last_field = field
}

pub fn undo_change() {
  @history.undo(edit @sheet)
  @last_field = ""
}

pub fn redo_change() {
  @history.redo(edit @sheet)
  @last_field = ""
}

pub fn set_pin(at: Int, pin: Pin) { change(it => it.change_note(at, note => note.set_pin(pin))) }

pub fn set_connected(at: Int, is_connected: Bool) {
  change(it => it.change_note(at, note => note.is_connected = is_connected))
}

pub fn pick_phrase(index: Int, pick: Pick) { change(it => it.phrases[index].pick(pick)) }

pub fn apply(remedy: Remedy) {
  change(it => it.change_notes((at, note) => remedy.apply_to(at, edit note)))
}
