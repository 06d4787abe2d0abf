// The menu of the teacher's passages.
import icons { Icon }
import widgets/dialog
import widgets/menus
import ../state/cursor
import ../state/desk
import ../state/shelf
import ./sidebar

pub view PassagesMenu() {
  <menus.Menu class="ghost">
    view label() { <Icon name={icons.library}/> "Passages" }
    for index, passage in shelf.notebook.passages key index {
      <menus.RadioItem checked={index == shelf.notebook.open} on.click={open(index)}>
        {passage.label()}
      </menus.RadioItem>
    }
    <hr/>
    <menus.MenuItem on.click={start_new()}>"New passage"</menus.MenuItem>
    <menus.MenuItem on.click={copy_open()}>"Copy for another pupil"</menus.MenuItem>
    <menus.MenuItem class="danger" on.click={delete_open()}>"Delete this passage"</menus.MenuItem>
  </menus.Menu>
}

fn open(index: Int) {
  shelf.open(index)
  cursor.go_to(0)
}

fn start_new() {
  shelf.change(it => it.add_blank())
  Window.focus("title")
}

fn copy_open() {
  shelf.change(it => it.copy_for_another_pupil())
  sidebar.show(:hand)
  Window.focus("pupil")
}

action delete_open() {
  skip if running

  asked_about = desk.passage
  is_sure = await dialog.confirm(
    "Delete “{asked_about.heading()}”?",
    accept: "Delete",
    is_destructive: true,
  )

  // Another tab may have opened a different passage while the question was up.
  if is_sure and desk.passage == asked_about { shelf.change(it => it.delete_open()) }
}
