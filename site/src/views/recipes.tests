import test_tabs { BrowserTab, css }
import ../helpers { column_names, mark, open_marked, open_pasted, rows, save_as, two_pages }

with test_tabs

test "a saved recipe gives the same table again" {
  tab = open_marked()
  before = rows(tab)
  save_as(tab, "Stock")
  expect tab.is_visible("Recipe saved")
  tab.click("Recipes")
  tab.click("Start a blank recipe")
  tab.reload()
  expect tab.is_visible("8 unrecognized")
  tab.click("Recipes")
  expect tab.is_visible("Recognizes 100% of this report")
  tab.click("Use Stock")
  expect rows(tab) == before
}

test "a changed recipe isn't called saved, and saving it says what it replaces" {
  tab = open_marked()
  save_as(tab, "Stock")
  mark(tab, 1, "footer")
  tab.click("Save recipe")
  tab.click("Replace the saved one")
  tab.click("Recipes")
  expect tab.count(css(".recipes li")) == 1
}

test "a recipe that couldn't be stored isn't called saved" {
  tab = open_marked()
  tab.set_storage_full(true)
  save_as(tab, "Stock")
  expect tab.is_visible("Save recipe")
}

test "a deleted recipe comes back by its button, or from its file" {
  tab = open_marked()
  save_as(tab, "Stock")
  tab.click("Recipes")
  tab.click("Delete Stock")
  tab.click("Bring it back")
  tab.click("Download Stock")
  tab.click("Delete Stock")
  expect tab.count(css(".recipes li")) == 0

  tab.add_file("stock.json", "application/json", tab.downloads()[0].body)
  tab.type(css("dialog input[type=file]"), "stock.json")
  tab.click("Use Stock")
  expect tab.is_visible("Recipe saved") and tab.is_visible("3 rows")
}

// The page wrote this before it had second lines or Fill down.
const earlier_recipe: Str = embed "first_format.recipe.json"

test "a recipe that was saved or downloaded earlier gives the same table" {
  set_time_limit(120s)
  tab = open_pasted(two_pages)
  tab.click("Recipes")
  if each(true, false) {
    tab.store(:local, "recipes", `{"recipes":[` + earlier_recipe + "]}")
  } else {
    tab.add_file("stock.json", "application/json", earlier_recipe)
    tab.type(css("dialog input[type=file]"), "stock.json")
  }

  tab.click("Use Stock")
  expect column_names(tab) == "Lines|Depot|Column 1|Column 2|Column 3"
  expect rows(tab)
    == ["3|NORTH|A-1|BOLT|1,200", "4, 7|NORTH|A-2|WING NUT, BRASS|-5", "9|SOUTH|B-7|HINGE|40"]
  expect tab.count(css(".problem, .remark")) == 0
  tab.click("Columns")
  expect not tab.is_checked("Skip zeros in detail column 3")
}

test "two tabs keep their own work, and neither loses the other's recipe" {
  first = open_marked()
  second = open_marked()
  mark(second, 1, "footer")
  save_as(first, "Stock")
  save_as(second, "Parts")
  first.click("Recipes")
  expect first.is_visible("Use Stock") and first.is_visible("Use Parts")
  expect first.count(css(".line.role-footer")) == 0 and second.count(css(".line.role-footer")) == 2
}

// A browser treats a reload as it does closing the tab, and a closed tab can't be asked what it
// showed.
fn asks_before_leaving(tab: BrowserTab) -> Bool {
  tab.reload()
  tab.browser_messages().has("Leave site?")
}

test "a tab with unsaved marks isn't closed without asking" {
  expect asks_before_leaving(open_marked())
}

type LastStep = nothing | mark | move_edge | undo | delete | fail_to_save | start_over

test "leaving is questioned just when there's a recipe to lose" {
  set_time_limit(120s)
  step = each(LastStep.all)
  tab = open_marked()
  tab.set_storage_full(step == :fail_to_save)
  save_as(tab, "Stock")
  match step {
    :nothing | :fail_to_save => {}
    :mark => mark(tab, 1, "footer")
    :move_edge => tab.press_in("Edge 2", "left")
    :undo => {
      mark(tab, 1, "footer")
      tab.click("Undo")
    }
    :delete | :start_over => {
      tab.click("Recipes")
      tab.click(if step == :delete { "Delete Stock" } else { "Start a blank recipe" })
    }
  }

  expect asks_before_leaving(tab) == (step is not :nothing | :undo | :start_over)
}

test "the finished example can be left without a question" {
  tab = test_tabs.open_tab("/")
  tab.click("See a finished example")
  expect not asks_before_leaving(tab)
}
