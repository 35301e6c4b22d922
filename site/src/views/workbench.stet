// The screen for a report that's open: the printout above, and its table below.
import extra/panes { Pane, Panes }
import ./checks { Checks }
import ./line_story { LineStory }
import ./mark_bar { MarkBar }
import ./results { Results }
import ./sheet { Sheet }

const halves = [
  Pane { label: "Report", least: 240 },
  Pane { label: "Table", size: 270, least: 110 },
]

pub view Workbench() {
  <main class="workbench">
    <Panes panes={halves} is_stacked={true}>
      view pane(index) {
        if index == 0 { <Printout/> } else { <Results/> }
      }
    </Panes>
  </main>
}

view Printout() {
  <div class="printout">
    <section aria-label="The report">
      <MarkBar/>
      <Sheet/>
      <LineStory/>
    </section>
    <aside><div class="panel"><Checks/></div></aside>
  </div>
}
