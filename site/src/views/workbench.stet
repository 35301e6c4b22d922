// The screen for a report that's open: the printout above, and its table below.
import extra/panes { Pane, Panes }
import widgets/tabs
import ./checks { Checks }
import ./column_list { ColumnList }
import ./mark_list { MarkList }
import ./line_story { LineStory }
import ./mark_bar { MarkBar }
import ./results { Results }
import ./sheet { Sheet }

const halves = [
  Pane { label: "Report", least: 240 },
  Pane { label: "Table", size: 270, least: 110 },
]

pub view Workbench() {
  <main class="workbench">
    <Panes panes={halves} is_stacked={true}>
      view pane(index) {
        if index == 0 { <Printout/> } else { <Results/> }
      }
    </Panes>
  </main>
}

view Printout() {
  <div class="printout">
    <section aria-label="The report">
      <MarkBar/>
      <Sheet/>
      <LineStory/>
    </section>
    <Sidebar/>
  </div>
}

table Topic | label: Str {
  checks    | "Checks"
  columns   | "Columns"
  marks     | "Marks"
}

view Sidebar() {
  var topic = Topic.checks

  <aside>
    <tabs.Tabs
      id="topics"
      class="topics"
      aria-label="About this report"
      items={Topic.all}
      selected={@topic}
      on.select={@topic = value}
    >
      view label(item) { {item.label} }
    </tabs.Tabs>
    <tabs.Panel id="topics" class="panel">
      match @topic {
        :checks => <Checks/>
        :columns => <ColumnList/>
        :marks => <MarkList/>
      }
    </tabs.Panel>
  </aside>
}
