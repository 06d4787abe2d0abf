import widgets/tabs
import ./findings { Findings }
import ./hand_panel { HandPanel }
import ./legend { Legend }

table Topic | label: Str {
  findings  | "Findings"
  hand      | "Pupil’s hand"
}

pub view Sidebar() {
  var topic = Topic.findings

  // Here the arrow keys belong to the tabs and the sliders, and don't step through the notes.
  <aside on.keydown={if event.key.starts_with("Arrow") { event.stop_propagation() }}>
    <tabs.Tabs
      id="topics"
      aria-label="Topics"
      items={Topic.all}
      selected={@topic}
      on.select={@topic = value}
    >
      view label(tab) { {tab.label} }
    </tabs.Tabs>
    <tabs.Panel id="topics" class="panel">
      match @topic {
        :findings => {
          <Findings/>
          <Legend/>
        }
        :hand => <HandPanel/>
      }
    </tabs.Panel>
  </aside>
}
