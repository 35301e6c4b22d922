// The recipes that have been saved.
import json { Json }
import ./printout { Line }
import ./recipe { Recipe }

// A recipe is taken to be for a report if it recognizes this percentage of the first pages.
const least_fit = 60
const lines_to_try = 300

pub data Shelf { recipes: List<Recipe> = [] }
pub Shelf is Json

pub fn Shelf.has_name(self, name: Str) -> Bool { @recipes.any(saved => saved.name == name) }

// Replaces any recipe of the same name.
pub fn Shelf.put(edit self, added: Recipe) {
  claim @recipes.has(added)
  claim every saved in old @recipes { saved.name == added.name or @recipes.has(saved) }

  @remove(added.name)
  @recipes.push(added)
}

// Gives the recipe a number if its name is taken, so that nothing is replaced.
pub fn Shelf.add(edit self, added: Recipe) {
  claim every saved in old @recipes { @recipes.has(saved) }

  if @recipes.has(added) { return }
  var name = added.name, number = 1
  while @has_name(name) {
    number += 1
    name = "{added.name} ({number})"
  }

  @recipes.push(Recipe { ..added, name })
}

pub fn Shelf.remove(edit self, name: Str) { @recipes.retain(saved => saved.name != name) }

// If several fit equally well, it's the first of them.
pub fn best_fit(recipes: [Recipe], lines: [Line]) -> Recipe? {
  first_pages = lines.first_items(lines_to_try)
  fitting = recipes.filter(candidate => candidate.fit(first_pages) >= least_fit)
  scores = fitting.map(candidate => candidate.closeness(first_pages))
  fitting[try scores.find(try scores.max())]
}

pub fn read_recipe_file(text: Str) -> Recipe? {
  found = try json.try_decode<Recipe>(text)
  if found.name.is_blank() or found.examples.is_empty() { none } else { found }
}
