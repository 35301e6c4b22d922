// The recipes that this browser keeps.
import browser
import json
import router
import storage
import widgets/toasts
import ../rules/recipe { Recipe }
import ../rules/shelf { Shelf }
import ../samples/samples
import ./workspace

live kept = storage.slot("recipes", Shelf {})

pub live recipes = @kept.value.recipes
pub live is_draft_saved = not @kept.has_failed and @recipes.has(workspace.draft)

pub live has_unsaved_work = not workspace.draft.examples.is_empty()
  and not @is_draft_saved
  and workspace.draft != samples.finished_recipe()

// The draft is only kept for as long as its tab is open.
task warn_before_leaving {
  run while @has_unsaved_work

  await router.ask_before_leaving("Leave without saving your recipe?")
}

pub fn has_name(name: Str) -> Bool { @kept.value.has_name(name) }

pub fn save_draft(name: Str) {
  named = Recipe { ..workspace.draft.pinned(workspace.extracted.layouts), name }
  workspace.set_draft(named)
  @kept.change(it => it.put(named))
  if @is_draft_saved {
    toasts.show("Saved. It will be used when you open a report like this one.", kind: :success)
  }
}

pub action delete(deleted: Recipe) {
  overlap if running

  @kept.change(it => it.remove(deleted.name))
  if await toasts.show_with_button("Deleted “{deleted.name}”.", "Bring it back") {
    @kept.change(it => it.add(deleted))
  }
}

pub fn download(chosen: Recipe) {
  Files.download(File([json.encode(chosen)], "{chosen.name}.recipe.json"))
}

pub action import_file(file: File) {
  queue if running

  text = await Files.read_text(file)
  if shelf.read_recipe_file(text else "") is some(imported) {
    @kept.change(it => it.add(imported))
  } else {
    toasts.show("{Files.name(file)} isn't a recipe.", kind: :error)
  }
}
