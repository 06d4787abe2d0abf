// Keeps the notebook in this browser, and the steps that can be undone.
import storage
import extra/undo { History }
import widgets/toasts
import ../lesson/examples
import ../lesson/notebook { Notebook }

// Each side has the passage that was open at the time, which Undo or Redo then shows.
data Change { before: Notebook, after: Notebook }

// The history is of which change was the latest. That's the one that Undo takes back.
var latest: Change? = none
var history = History<Change?>.new(max_steps: 100)
var last_field = ""

// Undo would erase another tab's work, so that ends the history.
live saved = storage.slot(
  "notebook",
  Notebook { passages: examples.all() },
  on.outside_change: forget_history(),
)

pub live notebook = @saved.value
pub live is_unreadable = @saved.is_unreadable
pub live can_undo = @history.can_undo()
pub live can_redo = @history.can_redo()

fn forget_history() {
  @history.clear()
  @latest = none
  @last_field = ""
}

// A tab that was asleep may have missed another's changes. Returns true if this one had.
pub fn catch_up() -> Bool {
  shown = @saved.value
  @saved.read_again()
  if @saved.value == shown { return false }
  forget_history()
  toasts.show("Your passages were changed in another tab. This is the latest.", kind: :warning)
  true
}

// Changes in a row to the same `field` are one step to undo, as in typing or dragging a slider.
pub fn change(make_change: fn(edit Notebook), field: Str = "") {
  if catch_up() { return }
  var changed = copy @saved.value
  make_change(edit changed)
  if changed == @saved.value { return }
  if not field.is_empty() and field == @last_field and edit @latest is some(ongoing) {
    ongoing.after = changed
  } else {
    @history.record(@latest)
    @latest = Change { before: @saved.value, after: changed }
  }

  save(changed, field: field)
}

pub fn open(index: Int) {
  if not catch_up() { save(Notebook { ..@saved.value, open: index }) }
}

pub fn undo_change() {
  if catch_up() { return }
  undone = (copy @latest) else return
  if @history.undo(edit @latest) { save(undone.before) }
}

pub fn redo_change() {
  if catch_up() { return }
  if @history.redo(edit @latest) and @latest is some(redone) { save(redone.after) }
}

fn save(value: Notebook, field: Str = "") {
  @last_field = field
  @saved.set(value)
}
