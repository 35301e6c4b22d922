import widgets/dialog
import widgets/shortcuts
import widgets/toasts
import widgets/tooltips
import ./state/commands
import ./state/library
import ./state/workspace
import ./views/export_buttons
import ./views/top_bar { TopBar }
import ./views/welcome { Welcome }
import ./views/workbench { Workbench }

// A table with problems only leaves the page if the clerk says that it may.
claim before Clipboard.write(_) {
  export_buttons.count_problems returned 0 or dialog.confirm returned true
}

claim before export_buttons.save_csv() {
  export_buttons.count_problems returned 0 or dialog.confirm returned true
}

claim never uses Files.download except [export_buttons.save_csv, library.download]

view Page() {
  var listener = shortcuts.Listener()

  // Marking moves on to the next line, so a key that's held down would mark them all.
  fn hear(key: KeyEvent) {
    if not key.repeat and @listener.press(key, commands.all()) is some(chosen) {
      commands.run(chosen)
    }
  }

  <div class="app" on.keydown={hear(event)}>
    if workspace.lines.is_empty() {
      <Welcome/>
    } else {
      <TopBar/>
      <Workbench/>
    }
    <dialog.ConfirmDialog/>
    <toasts.ToastList/>
    <tooltips.Tooltips/>
  </div>
}
