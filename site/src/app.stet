import widgets/dialog
import widgets/shortcuts
import widgets/toasts
import widgets/tooltips
import ./state/commands
import ./state/workspace
import ./views/top_bar { TopBar }
import ./views/welcome { Welcome }
import ./views/workbench { Workbench }

view Page() {
  var listener = shortcuts.Listener()

  // Marking moves on to the next line, so a key that's held down would mark them all.
  fn hear(key: KeyEvent) {
    if not key.repeat and @listener.press(key, commands.all()) is some(chosen) {
      commands.run(chosen)
    }
  }

  <div class="app" on.keydown={hear(event)}>
    if workspace.lines.is_empty() {
      <Welcome/>
    } else {
      <TopBar/>
      <Workbench/>
    }
    <dialog.ConfirmDialog/>
    <toasts.ToastList/>
    <tooltips.Tooltips/>
  </div>
}
