import icons { Icon }
import ../state/desk

pub view TopBar() {
  <header class="top-bar">
    <hgroup>
      <h1>{desk.sheet.heading()}</h1>
      <p>
        "Two fingerings, combined for {desk.sheet.pupil_name()}’s {desk.sheet.hand.side.name} hand"
      </p>
    </hgroup>
    <div class="tools">
      <button
        class="ghost icon"
        aria-label="Undo"
        data-tip="Undo"
        disabled={not desk.can_undo}
        on.click={desk.undo_change()}
      >
        <Icon name={icons.undo_2}/>
      </button>
      <button
        class="ghost icon"
        aria-label="Redo"
        data-tip="Redo"
        disabled={not desk.can_redo}
        on.click={desk.redo_change()}
      >
        <Icon name={icons.redo_2}/>
      </button>
    </div>
  </header>
}
