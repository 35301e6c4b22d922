import ../samples/samples

test "a recipe that's added never replaces another" {
  var saved = Shelf { recipes: [Recipe { name: "Stock" }] }
  saved.add(Recipe { name: "Stock" })
  saved.add(Recipe { ..samples.marked_recipe(), name: "Stock" })
  expect saved.recipes.map(kept => kept.name) == ["Stock", "Stock (2)"]
}

test "the recipe that fits best is chosen, if any fits" {
  whole = samples.marked_recipe()
  recipes = [Recipe { examples: whole.examples[..8] }, whole, Recipe {}]
  expect best_fit(recipes, printout.read_lines(samples.february)) == whole
  expect best_fit(recipes, printout.read_lines("Dear Sir,")) is none
}

test "a file that isn't a recipe is refused" {
  expect read_recipe_file(each("", `{}`, `{"name":"left-pad"}`, "[1]")) is none
}

type Subject = stock | orders | returns

fn retitled(text: Str, subject: Subject) -> Text { text.replace("STOCK", subject.name) }

test "a report gets its own recipe, whichever like it were saved before and after" (
  own: Subject,
  before: List<Subject>,
  after: List<Subject>,
) {
  february = printout.read_lines(retitled(samples.february, own))
  recipes = (before.first_items(3).list() + [own] + after.first_items(3).list()).map(subject => {
    var saved = Recipe { ..samples.marked_recipe(), name: subject.name }
    for edit example in saved.examples { example.text = retitled(example.text, subject) }

    // The others even know February's new remark.
    if subject != own { saved.mark(february[14].text, :note) }
    saved
  })

  expect best_fit(recipes, february)?.name == own.name
}
