// What the keyboard can do.
import widgets/shortcuts { Command }
import ../rules/role { Role }
import ./workspace

pub type Action = mark(Role) | next_unrecognized | undo | redo

pub fn all() -> List<Command<Action>> {
  var commands = Role.all.map(kind => Command {
    id: Action.mark(kind),
    label: "Mark as {kind.noun()}",
    keys: "{Int(kind) + 1}",
  })

  commands.push(Command { id: :next_unrecognized, label: "Next unrecognized line", keys: "n" })
  commands.push(Command { id: :undo, label: "Undo", keys: "mod+z" })
  commands.push(Command { id: :redo, label: "Redo", keys: "mod+shift+z" })
  commands
}

pub fn run(chosen: Action) {
  match chosen {
    :mark(kind) => workspace.mark_selected(kind)
    :next_unrecognized => workspace.select_next_unrecognized()
    :undo => workspace.undo_change()
    :redo => workspace.redo_change()
  }
}
