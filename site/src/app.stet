import widgets/dialog
import widgets/shortcuts
import widgets/toasts
import widgets/tooltips
import ./state/commands
import ./state/workspace
import ./views/top_bar { TopBar }
import ./views/intake { Intake }
import ./views/workbench { Workbench }

view Page() {
  var listener = shortcuts.Listener()

  <div
    class="app"
    on.keydown={
      if not event.repeat and @listener.press(event, commands.all()) is some(chosen) {
        commands.run(chosen)
      }
    }
  >
    if workspace.lines.is_empty() {
      <main class="flow"><Intake/></main>
    } else {
      <TopBar/>
      <Workbench/>
    }
    <dialog.ConfirmDialog/>
    <toasts.ToastList/>
    <tooltips.Tooltips/>
  </div>
}
