import icons { Icon }
import widgets/dialog
import ../state/desk
import ../state/shelf
import ./help { HelpButton }
import ./passages { PassagesMenu }
import ./sidebar

pub view TopBar() {
  <header class="top-bar">
    <div class="titles">
      <h1 class="sr-only">{desk.passage.heading()}</h1>
      <input
        id="title"
        aria-label="Title"
        placeholder="Untitled passage"
        autocomplete="off"
        value={desk.passage.title}
        on.input={desk.change(it => it.title = copy value, field: "title")}
      />
      <p>
        "Two fingerings, combined for "
        <button class="link" on.click={sidebar.show(:hand)}>
          "{desk.passage.pupil_name()}’s {desk.passage.hand.side.name} hand"
        </button>
      </p>
    </div>
    <div class="tools">
      <PassagesMenu/>
      <button
        class="ghost icon"
        aria-label="Undo"
        data-tip="Undo"
        disabled={not shelf.can_undo}
        on.click={shelf.undo_change()}
      >
        <Icon name={icons.undo_2}/>
      </button>
      <button
        class="ghost icon"
        aria-label="Redo"
        data-tip="Redo"
        disabled={not shelf.can_redo}
        on.click={shelf.redo_change()}
      >
        <Icon name={icons.redo_2}/>
      </button>
      <HelpButton/>
      <button class="primary" disabled={desk.notes.is_empty()} on.click={print_sheet()}>
        <Icon name={icons.printer}/>"Print"
      </button>
    </div>
  </header>
}

action print_sheet() {
  skip if running

  await ask_and_print()
}

fn ask_and_print() {
  // Nothing but a no stops the printing.
  claim if succeeds { Window.print called or dialog.confirm returned false }

  if not desk.is_all_playable() {
    is_sure = await dialog.confirm(
      "Some of this is beyond {desk.passage.pupil_name()}’s hand",
      detail: "The sheet will mark each place, and say to lift the hand there.",
      accept: "Print anyway",
    )
    if not is_sure { return }

    // A dialog that was still on the screen would be printed in place of the sheet.
    await next_draw()
  }

  Window.print()
}
