import widgets/tabs
import ./findings { Findings }
import ./hand_panel { HandPanel }
import ./legend { Legend }
import ./trouble { Verdict }

pub table Topic | label: Str {
  findings      | "Findings"
  hand          | "Pupil’s hand"
}

var topic = Topic.findings

pub fn show(wanted: Topic) {
  @topic = wanted
  Window.scroll_to("sidebar-top")
}

pub view Sidebar() {
  <aside>
    <div id="sidebar-top"></div>
    <tabs.Tabs
      id="topics"
      aria-label="Topics"
      items={Topic.all}
      selected={@topic}
      on.select={@topic = value}
    >
      view label(tab) { {tab.label} }
    </tabs.Tabs>
    <tabs.Panel id="topics" class="panel">
      match @topic {
        :findings => {
          <Verdict/>
          <Findings/>
          <Legend/>
        }
        :hand => <HandPanel/>
      }
    </tabs.Panel>
  </aside>
}
