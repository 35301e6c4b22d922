// Saving a recipe, and choosing one that was saved.
import icons { Icon }
import uploads
import widgets/dialog
import ../rules/recipe { Recipe }
import ../state/library
import ../state/workspace

pub view SaveButton() {
  var is_open = false

  <button class="small" disabled={workspace.draft.examples.is_empty()} on.click={@is_open = true}>
    if library.is_draft_saved {
      <Icon name={icons.check}/>
      "Recipe saved"
    } else {
      <Icon name={icons.save}/>
      "Save recipe"
    }
  </button>
  if @is_open { <SaveDialog on.close={@is_open = false}/> }
}

view SaveDialog(on.close) {
  var name = workspace.draft.name

  fn save() {
    library.save_draft(@name.trim())
    on.close()
  }

  <dialog.Dialog aria-label="Save this recipe" on.close={on.close()}>
    <h2>"Save this recipe"</h2>
    <form on.submit={save()}>
      <label>
        "Recipe name"
        <input autofocus placeholder="Monthly stock valuation" value={edit @name}/>
        <small>
          "It's kept in this browser, and holds your columns and the text of the lines that you marked."
        </small>
      </label>
      <footer>
        <button type="button" on.click={on.close()}>"Cancel"</button>
        <button class="primary" disabled={@name.is_blank()}>
          if library.has_name(@name.trim()) { "Replace the saved one" } else { "Save" }
        </button>
      </footer>
    </form>
  </dialog.Dialog>
}

pub view RecipesButton() {
  var is_open = false

  fn use(chosen: Recipe) {
    workspace.set_draft(chosen)
    workspace.select_first_unrecognized()
    @is_open = false
  }

  <button class="ghost small" on.click={@is_open = true}>
    <Icon name={icons.book_open}/>"Recipes"
  </button>
  if @is_open {
    <dialog.Dialog aria-label="Saved recipes" on.close={@is_open = false}>
      <h2>"Saved recipes"</h2>
      if library.recipes.is_empty() {
        <p class="empty">
          "There are none yet. Save this report's recipe, and next month's will need no marking."
        </p>
      }
      <ul class="list recipes" tabindex="-1">
        for i, saved in library.recipes key i { <SavedRecipe saved={saved} on.use={use(saved)}/> }
      </ul>
      <footer>
        <uploads.FileButton
          accept=".json"
          on.files={for file in value { library.import_file(file) }}
        >
          "Import"
        </uploads.FileButton>
        <button on.click={use(Recipe {})}>"Start a blank recipe"</button>
        <button on.click={@is_open = false}>"Close"</button>
      </footer>
    </dialog.Dialog>
  }
}

view SavedRecipe(saved: Recipe, on.use) {
  <li>
    <div>{saved.name}<small>"Recognizes {saved.fit(workspace.lines)}% of this report"</small></div>
    <button class="small" aria-label="Use {saved.name}" on.click={on.use()}>"Use"</button>
    <button
      class="ghost icon small"
      aria-label="Download {saved.name}"
      on.click={library.download(saved)}
    >
      <Icon name={icons.download}/>
    </button>
    <button
      class="ghost icon small"
      aria-label="Delete {saved.name}"
      on.click={library.delete(saved)}
    >
      <Icon name={icons.trash_2}/>
    </button>
  </li>
}
