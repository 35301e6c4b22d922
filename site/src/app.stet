import widgets/tooltips
import ./state/workspace
import ./views/intake { Intake }
import ./views/mark_bar { MarkBar }
import ./views/sheet { Sheet }

view Page() {
  <div class="app">
    if workspace.lines.is_empty() {
      <main class="flow"><Intake/></main>
    } else {
      <MarkBar/>
      <Sheet/>
    }
    <tooltips.Tooltips/>
  </div>
}
