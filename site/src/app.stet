import widgets/dialog { ConfirmDialog }
import widgets/tooltips { Tooltips }
import ./state/commands
import ./state/editing
import ./views/dock { Dock }
import ./views/editor { Editor }
import ./views/score { Score }
import ./views/sidebar { Sidebar }
import ./views/top_bar { TopBar }

view Page() {
  <div on.keydown={commands.press(event)}>
    <div class="app">
      <TopBar/>
      <main><Score/></main>
      <Dock/>
      <Sidebar/>
    </div>
    if editing.session is some(open) { <Editor opened_with={open.opened_with}/> }
    <ConfirmDialog/>
    <Tooltips/>
  </div>
}
