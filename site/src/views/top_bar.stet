// The bar over an open report.
import icons { Icon }
import widgets/menus
import widgets/shortcuts
import ../state/commands
import ../state/opening
import ../state/workspace
import ./intake { OpenDialog }
import ./recipes { RecipesButton, SaveButton }

pub view TopBar() {
  <header class="top-bar">
    <h1><Icon name={icons.printer}/>"Printed Report Extractor"</h1>
    <span class="report-name muted">{workspace.report.name}</span>
    <div class="tools">
      <button
        class="ghost icon small"
        aria-label="Undo"
        data-tip="Undo"
        disabled={not workspace.can_undo}
        on.click={workspace.undo_change()}
      >
        <Icon name={icons.undo_2}/>
      </button>
      <button
        class="ghost icon small"
        aria-label="Redo"
        data-tip="Redo"
        disabled={not workspace.can_redo}
        on.click={workspace.redo_change()}
      >
        <Icon name={icons.redo_2}/>
      </button>
      <menus.Popover
        class="ghost icon small wide-only"
        aria-label="Keys"
        popup_label="Keyboard shortcuts"
      >
        view label() { <Icon name={icons.keyboard}/> }
        <shortcuts.Sheet commands={commands.all()}/>
      </menus.Popover>
      <button class="ghost small" on.click={opening.set_choosing(true)}>
        <Icon name={icons.folder_open}/>"Open a report"
      </button>
      <RecipesButton/>
      <SaveButton/>
    </div>
  </header>
  if opening.is_choosing { <OpenDialog/> }
}
