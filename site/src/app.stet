import widgets/tooltips { Tooltips }
import ./state/commands
import ./views/dock { Dock }
import ./views/score { Score }
import ./views/sidebar { Sidebar }
import ./views/top_bar { TopBar }

view Page() {
  <div on.keydown={commands.press(event)}>
    <div class="app">
      <TopBar/>
      <main><Score/></main>
      <Dock/>
      <Sidebar/>
    </div>
    <Tooltips/>
  </div>
}
