// Two months of a made-up chandler's stock report, for trying the page without one of your own.
import ../rules/extraction { extract }
import ../rules/printout { read_lines }
import ../rules/recipe { Recipe }
import ../rules/role { Example, Role }

pub const january: Str = embed "january.txt"

// February has a remark that January lacks, and a quantity that has outgrown its column.
pub const february: Str = embed "february.txt"

// The lines of January's report that a clerk would mark, by their numbers.
const marks: List<(Int, Role)> = [
  (1, :header), (2, :header), (4, :header), (5, :header), (6, :heading), (7, :subheading),
  (8, :detail), (9, :wrap), (25, :footer), (34, :total), (69, :footer),
]

pub fn marked_recipe() -> Recipe {
  lines = read_lines(january)
  Recipe { examples: marks.map(((number, role)) => Example { role, text: lines[number - 1].text }) }
}

pub fn finished_recipe() -> Recipe {
  marked = Recipe { ..marked_recipe(), name: "Sample stock valuation" }
  marked.pinned(extract(read_lines(january), marked).layouts)
}
