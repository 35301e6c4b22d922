import ../samples/samples

test "a recipe that's added never replaces another" {
  var saved = Shelf { recipes: [Recipe { name: "Stock" }] }
  saved.add(Recipe { name: "Stock" })
  saved.add(Recipe { ..samples.marked_recipe(), name: "Stock" })
  expect saved.recipes.map(kept => kept.name) == ["Stock", "Stock (2)"]
}

test "the recipe that fits best is chosen, if any fits" {
  whole = samples.marked_recipe()
  recipes = [Recipe { examples: whole.examples[..8] }, whole, Recipe {}]
  expect best_fit(recipes, printout.read_lines(samples.february)) == whole
  expect best_fit(recipes, printout.read_lines("Dear Sir,")) is none
}

test "a file that isn't a recipe is refused" {
  expect read_recipe_file(each("", `{}`, `{"name":"left-pad"}`, "[1]")) is none
}
