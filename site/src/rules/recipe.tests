import ../samples/samples
import ./printout { read_lines }

fn layouts_for(recipe: Recipe, report: Str) -> Layouts {
  lines = read_lines(report)
  Layouts(recipe, lines, classify.classify(lines, recipe.examples))
}

test "a line has one mark at a time" {
  var recipe = Recipe {}
  recipe.mark("PAGE 1", :footer)
  recipe.mark("PAGE 1", :header)
  expect recipe.examples == [Example { role: :header, text: "PAGE 1" }]
  recipe.unmark("PAGE 1")
  expect recipe == Recipe {}
}

test "a recipe only fits 100% if it recognizes every line" {
  recipe = samples.marked_recipe()
  expect recipe.fit(read_lines(samples.january)) == 100
  expect recipe.fit(read_lines(samples.february)) == 98
  expect recipe.fit(read_lines(each("", "Dear Sir,"))) == 0
}

test "a pinned recipe keeps its columns on another report, and through being saved" {
  january = layouts_for(samples.marked_recipe(), samples.january)
  expect january.of(:detail).edges() == [12, 42, 50, 61, 72]
  expect layouts_for(samples.marked_recipe(), samples.february) != january

  saved = json.decode<Recipe>(json.encode(samples.marked_recipe().pinned(january)))
  expect layouts_for(saved, samples.february) == january
}

test "a pinned recipe keeps the columns of headings that would be guessed another way" {
  (band, label) = each((Band.heading, "WAREHOUSE: 02"), (Band.subheading, "CLASS: PAINT"))
  january = layouts_for(samples.marked_recipe(), samples.january)
  shifted = samples.february.replace(label, " {label}")
  expect layouts_for(samples.marked_recipe(), shifted).of(band) != january.of(band)
  expect layouts_for(samples.marked_recipe().pinned(january), shifted) == january
}

test "a pinned recipe keeps its columns in a month that has no lines of some kind" {
  label = each("WAREHOUSE:", "CLASS:")
  without = samples.february.lines().filter(line => not line.contains(label)).join("\n")
  january = layouts_for(samples.marked_recipe(), samples.january)
  expect layouts_for(samples.marked_recipe().pinned(january), without) == january
}

test "a kind of line loses its columns with its last mark" {
  var recipe = samples.finished_recipe()
  recipe.unmark(" CLASS: FASTENERS")
  expect layouts_for(recipe, samples.january).bands == [:heading, :detail]
}
