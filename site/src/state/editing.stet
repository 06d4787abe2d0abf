// The phrase that's being typed. Nothing reaches the passage until it's saved.
import widgets/dialog
import widgets/toasts
import ../lesson/draft { Draft }
import ../lesson/passage { Passage }
import ../lesson/phrase { Phrase }
import ../lesson/revision { choices_lost, with_choices_from }
import ../lesson/wording { describe_loss }
import ../music/pitch { Pitch }
import ../rules/note { Note }
import ./cursor
import ./desk
import ./shelf

// `index` is none for a new phrase. `passage` was open when the typing began, at `passage_index`.
pub data Session { index: Int?, opened_with: Draft, passage: Passage, passage_index: Int }

pub var session: Session? = none

// Where the phrase's own passage is now. This is none if another tab has changed or deleted it.
live home: Int? = if @session is some(open) {
  shelf.notebook.index_of(open.passage, open.passage_index)
} else {
  none
}

// The passage that the phrase would be saved in.
pub live destination = shelf.notebook.passages[@home else shelf.notebook.open]

// If the phrase has gone, the draft is added as a new one, and doesn't overwrite whatever is in its
// place.
pub live target: Int? = if @session is some(open) { still_there(open) } else { none }

fn still_there(open: Session) -> Int? {
  phrase = try @destination.phrases.get(try open.index)
  if Draft.of(phrase) == open.opened_with { open.index } else { none }
}

// The draft's notes as they'd be once it was saved, since its lifts and the phrases around it
// affect its implied fingers. There are none until an edition's fingers are complete.
pub fn notes_if_saved(typed: Draft) -> List<Note> {
  phrase = typed.phrase_so_far() else return []
  var passage = copy @destination
  index = @target else passage.phrases.size
  if @target is none {
    passage.phrases.push(phrase)
  } else {
    passage.phrases[index] = with_choices_from(passage.phrases[index], phrase)
  }

  passage.notes()[passage.first_note_of(index)..passage.first_note_of(index + 1)].list()
}

pub fn add_phrase() {
  octave = if desk.passage.hand.side == :right { 4 } else { 3 }
  near = desk.notes.last()?.pitch else Pitch { letter: :f, octave }
  begin(none, Draft { near })
}

pub fn edit_phrase(index: Int) { begin(index, Draft.of(desk.passage.phrases[index])) }

fn begin(index: Int?, opened_with: Draft) {
  @session = Session {
    index,
    opened_with,
    passage: desk.passage,
    passage_index: shelf.notebook.open,
  }
}

// Returns true once the passage that's open is the phrase's own, or one that the teacher agrees to.
fn open_destination(verb: Str) -> Bool {
  if shelf.catch_up() { return false }
  if @home is some(home) {
    shelf.open(home)
    return true
  }

  asked_about = desk.passage
  is_sure = await dialog.confirm(
    "{verb} this phrase in “{asked_about.label()}”?",
    detail: "The passage that you began in has been changed or deleted in another tab.",
    accept: verb,
    decline: "Keep typing",
  )
  is_sure and not shelf.catch_up() and @home is none and desk.passage == asked_about
}

// A draft that can't be saved yet stays open.
pub action save(typed: Draft) {
  skip if running

  phrase = typed.phrase() catch _ { return }
  if not await open_destination("Save") { return }
  index = @target else desk.passage.phrases.size
  if @target is none { desk.change(it => it.phrases.push(phrase)) } else { revise(index, phrase) }

  @session = none
  cursor.go_to(desk.passage.first_note_of(index))
}

fn revise(index: Int, typed: Phrase) {
  before = copy desk.passage.phrases[index]
  kept = with_choices_from(before, typed)
  lost = choices_lost(before, kept).map(at => before.notes[at].pitch)
  desk.change(it => it.phrases[index] = copy kept)
  if not lost.is_empty() {
    toasts.show(describe_loss(lost), kind: :warning, duration: 10s)
  }
}

pub action delete_phrase() {
  skip if running

  if not await open_destination("Delete") { return }
  index = @target else return
  desk.change(it => _ = it.phrases.remove(index))
  @session = none
}

pub action close(typed: Draft) {
  skip if running

  is_changed = @session?.opened_with != typed
  if is_changed {
    is_sure = await dialog.confirm(
      "Discard what you’ve typed?",
      accept: "Discard",
      decline: "Keep typing",
      is_destructive: true,
    )
    if not is_sure { return }
  }

  @session = none
}
