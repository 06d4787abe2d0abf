import widgets/dialog { ConfirmDialog }
import widgets/toasts { ToastList }
import widgets/tooltips { Tooltips }
import ./lesson/notebook { Notebook }
import ./state/commands
import ./state/desk
import ./state/editing
import ./state/shelf
import ./views/dock { Dock }
import ./views/editor { Editor }
import ./views/score { Score }
import ./views/sheet { Sheet }
import ./views/sidebar { Sidebar }
import ./views/top_bar { TopBar }

// No handler deletes a passage unless the teacher has said yes.
claim before Notebook.delete_open(_) { dialog.confirm returned true }

// Printing what the pupil can't play takes a yes too.
claim before Window.print() {
  desk.is_all_playable returned true or dialog.confirm returned true
}

view Page() {
  <div on.keydown={commands.press(event)}>
    <div class="app">
      <TopBar/>
      <main>
        if shelf.is_unreadable {
          <p class="alert warning">
            "Your saved passages couldn’t be read, so these are the examples."
          </p>
        }
        <Score/>
      </main>
      <Dock/>
      <Sidebar/>
    </div>
    <Sheet/>
    if editing.session is some(open) { <Editor opened_with={open.opened_with}/> }
    <ConfirmDialog/>
    <ToastList/>
    <Tooltips/>
  </div>
}
