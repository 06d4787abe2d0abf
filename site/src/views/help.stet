import icons { Icon }
import widgets/dialog
import widgets/shortcuts
import ../state/commands

pub view HelpButton() {
  var is_open = false

  <button class="ghost icon" aria-label="Help" data-tip="Help" on.click={@is_open = true}>
    <Icon name={icons.circle_question_mark}/>
  </button>
  if @is_open {
    <dialog.Dialog aria-label="How it works" on.close={@is_open = false}>
      <h2 tabindex="-1" autofocus>"How it works"</h2>
      <ol>
        <li>
          "Choose New passage, under Passages, and type each phrase with the fingers that its editions print."
        </li>
        <li>"Set the reach under Pupil’s hand. The easiest mix appears above the staff."</li>
        <li>"Pick a phrase from either edition, or click a finger to pin it. The rest adjusts."</li>
        <li>"Step through it on the keyboard, and print it."</li>
      </ol>
      <shortcuts.Sheet commands={commands.all}/>
      <footer><button on.click={@is_open = false}>"Close"</button></footer>
    </dialog.Dialog>
  }
}
