// The form for typing a phrase's notes and both of its fingerings.
import router
import widgets/dialog
import ../lesson/draft { Draft, Field, Problem }
import ../state/editing
import ./preview { Preview }

pub view Editor(opened_with: Draft) {
  var typed = opened_with
  var has_tried = false

  // A half-typed form is always wrong, so nothing is said until it's been submitted.
  live problem: Problem? = if @has_tried { @typed.problem() } else { none }
  live heading = if editing.target is some(index) {
    "Edit phrase {index + 1}"
  } else {
    "New phrase"
  }

  task guard_typing {
    run while @typed != opened_with

    await router.ask_before_leaving("Discard what you’ve typed?")
  }

  fn submit() {
    @has_tried = true
    editing.save(@typed)
  }

  <dialog.AlertDialog
    class="editor"
    aria-labelledby="editor-heading"
    on.close={editing.close(@typed)}
  >
    <form on.submit={submit()}>
      <h2 id="editor-heading">{@heading}</h2>
      <Preview typed={@typed} side={editing.destination.hand.side}/>
      <Entry
        field={:notes}
        text={edit @typed.notes}
        problem={@problem}
        placeholder="C4 D E F | G/8 A B C"
        autofocus
      />
      <NotationHelp/>
      <Entry
        field={:fingers(:a)}
        text={edit @typed.a}
        problem={@problem}
        placeholder="1 - - 1 | - - - 5"
      />
      <Entry
        field={:fingers(:b)}
        text={edit @typed.b}
        problem={@problem}
        placeholder="1 - - - | 1 - - -"
      />
      <p class="help">
        "Type just the printed fingers, with " <code>"-"</code>
        " for each note that has none. The page works out the rest. Leave an edition empty if it prints none here."
      </p>
      if (editing.target else editing.destination.phrases.size) > 0 {
        <label>
          <input type="checkbox" checked={edit @typed.is_connected}/>
          "Connected to the phrase before, with no lift"
        </label>
      }
      <footer>
        if editing.target is not none {
          <button type="button" class="ghost danger" on.click={editing.delete_phrase()}>
            "Delete phrase"
          </button>
        }
        <button type="button" on.click={editing.close(@typed)}>"Cancel"</button>
        <button class="primary">"Save phrase"</button>
      </footer>
    </form>
  </dialog.AlertDialog>
}

view Entry(field: Field, edit text: Text, problem: Problem?, ...input) {
  live label = if field is :fingers(edition) { "Fingers in {edition.letter}" } else { "Notes" }

  <label>
    <span>
      {@label}
      if field is :fingers(edition) {
        <span class="muted">" · {editing.destination.name_of(edition)}"</span>
      }
    </span>
    <input
      value={edit @text}
      aria-label={@label}
      aria-invalid={problem?.field == field}
      autocomplete="off"
      autocapitalize="off"
      spellcheck="false"
      ...
    />
    if problem is some(found) and found.field == field {
      <span class="problem" role="alert">{found.message}</span>
    }
  </label>
}

view NotationHelp() {
  <ul class="help">
    <li><code>"C4"</code> " is middle C"</li>
    <li><code>"D"</code> " is the nearest D"</li>
    <li><code>"F# Bb"</code> " every time"</li>
    <li><code>"/2 /4 /8 /16 /4."</code> " lengths, until changed"</li>
    <li><code>"r"</code> " rest"</li>
    <li><code>"|"</code> " bar line"</li>
  </ul>
}
