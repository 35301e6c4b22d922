import widgets/dialog
import widgets/toasts
import widgets/tooltips
import ./state/workspace
import ./views/intake { Intake }
import ./views/workbench { Workbench }

view Page() {
  <div class="app">
    if workspace.lines.is_empty() {
      <main class="flow"><Intake/></main>
    } else {
      <Workbench/>
    }
    <dialog.ConfirmDialog/>
    <toasts.ToastList/>
    <tooltips.Tooltips/>
  </div>
}
