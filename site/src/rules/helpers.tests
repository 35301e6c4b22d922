// What the tests of the rules share.
import ./extraction { Extraction, extract }
import ./layout { Layout }
import ./printout { Line }
import ./recipe { Recipe }
import ./role { Role }

pub fn indented(by: Int, text: Str) -> Text { " ".repeat(by) + text }

// Columns at these edges. Those in `numbers` hold numbers, and the others text.
pub fn columns_at(edges: [Int], numbers: [Int]) -> Layout {
  var columns = Layout.with_edges(edges)
  for column in numbers { columns.set_kind(column, :number) }

  columns
}

// A recipe that marks each line with its role, if it's given one. Columns that aren't given are
// guessed.
pub fn recipe_marking(
  lines: [Line],
  roles: [Role?],
  details: Layout? = none,
  second_lines: Layout? = none,
) -> Recipe {
  require roles.size == lines.size

  var marked = Recipe {}
  for i, line in lines {
    if roles[i] is some(role) { marked.mark(line.text, role) }
  }

  if details is some(columns) { marked.layouts[:detail] = columns }
  if second_lines is some(columns) { marked.layouts[:second_line] = columns }
  marked
}

// The table of a report whose every line is a detail.
pub fn extract_details(lines: [Line], columns: Layout) -> Extraction {
  extract(
    lines,
    recipe_marking(lines, List.filled(lines.size, some(Role.detail)), details: columns),
  )
}
