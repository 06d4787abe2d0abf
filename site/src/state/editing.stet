// The phrase that's being typed. Nothing reaches the sheet until it's saved.
import widgets/dialog
import widgets/toasts
import ../lesson/draft { Draft }
import ../lesson/phrase { Phrase }
import ../lesson/revision { choices_lost, with_choices_from }
import ../lesson/wording { describe_loss }
import ../music/pitch { Pitch }
import ./cursor
import ./desk
import ./shelf

// `index` is none for a new phrase.
pub data Session { index: Int?, opened_with: Draft }

pub var session: Session? = none

// Another tab may have changed the sheet. If the phrase has gone, the draft is added as a new one,
// and doesn't overwrite whatever is in its place.
pub live target: Int? = if @session is some(open) { still_there(open) } else { none }

fn still_there(open: Session) -> Int? {
  phrase = try desk.sheet.phrases.get(try open.index)
  if Draft.of(phrase) == open.opened_with { open.index } else { none }
}

pub fn add_phrase() {
  octave = if desk.sheet.hand.side == :right { 4 } else { 3 }
  near = desk.notes.last()?.pitch else Pitch { letter: :f, octave }
  @session = Session { index: none, opened_with: Draft { near } }
}

pub fn edit_phrase(index: Int) {
  @session = Session { index, opened_with: Draft.of(desk.sheet.phrases[index]) }
}

// A draft that can't be saved yet stays open.
pub fn save(typed: Draft) {
  if shelf.catch_up() { return }
  phrase = typed.phrase() catch _ { return }
  index = @target else desk.sheet.phrases.size
  if @target is none { desk.change(it => it.phrases.push(phrase)) } else { revise(index, phrase) }

  @session = none
  cursor.go_to(desk.sheet.first_note_of(index))
}

fn revise(index: Int, typed: Phrase) {
  before = copy desk.sheet.phrases[index]
  kept = with_choices_from(before, typed)
  lost = choices_lost(before, kept).map(at => before.notes[at].pitch)
  desk.change(it => it.phrases[index] = copy kept)
  if not lost.is_empty() {
    toasts.show(describe_loss(lost), kind: :warning, duration: 10s)
  }
}

pub fn delete_phrase() {
  index = @target else return
  desk.change(it => _ = it.phrases.remove(index))
  @session = none
}

pub action close(typed: Draft) {
  skip if running

  is_changed = @session?.opened_with != typed
  if is_changed {
    is_sure = await dialog.confirm(
      "Discard what you’ve typed?",
      accept: "Discard",
      decline: "Keep typing",
      is_destructive: true,
    )
    if not is_sure { return }
  }

  @session = none
}
