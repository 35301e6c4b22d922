// What the tests of the rules share.
import json
import ./classify { classify }
import ./extraction { Extraction, extract }
import ./layout { Layout }
import ./printout { Line }
import ./problems
import ./recipe { Recipe }
import ./role { Example, Role }

pub fn indented(by: Int, text: Str) -> Text { " ".repeat(by) + text }

// Columns at these edges. Those in `numbers` hold numbers, and the others text.
pub fn columns_at(edges: [Int], numbers: [Int]) -> Layout {
  var columns = Layout.with_edges(edges)
  for column in numbers { columns.set_kind(column, :number) }

  columns
}

// A recipe that marks each line with its role, if it's given one. Columns that aren't given are
// guessed.
pub fn recipe_marking(
  lines: [Line],
  roles: [Role?],
  details: Layout? = none,
  second_lines: Layout? = none,
) -> Recipe {
  require roles.size == lines.size

  var marked = Recipe {}
  for i, line in lines {
    if roles[i] is some(role) { marked.mark(line.text, role) }
  }

  if details is some(columns) { marked.layouts[:detail] = columns }
  if second_lines is some(columns) { marked.layouts[:second_line] = columns }
  marked
}

// The table of a report whose every line is a detail.
pub fn extract_details(lines: [Line], columns: Layout) -> Extraction {
  extract(
    lines,
    recipe_marking(lines, List.filled(lines.size, some(Role.detail)), details: columns),
  )
}

// The lines and the table of a report whose indented lines are wraps, and whose others are details.
pub fn read_wrapped(report: Str, columns: Layout) -> (List<Line>, Extraction) {
  lines = printout.read_lines(report)
  roles = lines.map(line => some(if line.at(0) == ' ' { Role.wrap } else { Role.detail }))
  found = extract(lines, recipe_marking(lines, roles, details: columns))
  (lines, found)
}

// Each line is given with the role that it should have.
pub type Printed = List<(Role, Text)>

fn roles_under(marked: Printed, report: Printed) -> List<Role?> {
  examples = marked.map(((role, text)) => Example { role, text: Line(text).text })
  classify(report.map(((_, text)) => Line(text)), examples).map(verdict => verdict.role())
}

pub fn expect_right(marked: Printed, report: Printed) {
  expect roles_under(marked, report) == report.map(((role, _)) => some(role))
}

// A line that looks like more than one kind may be unrecognized at first, but never gets a wrong
// role, and one mark settles it along with the lines like it.
pub fn expect_right_after_one_mark(marked: Printed, report: Printed) {
  found = roles_under(marked, report)
  for i, (role, _) in report { expect found[i] is none or found[i] == role }

  expect_right(
    if found.find(none) is some(asked) { marked + [report[asked]] } else { marked },
    report,
  )
}

// How many figures a line has.
pub type Figures = Int where 1 <= it <= 7

pub fn stock_line(code: Str, name: Str, quantity: Int, figures: Figures) -> Text {
  columns = List.filled_by(figures, i => "{quantity * (i + 1)}".pad_start(10))
  code.pad_end(9) + name.pad_end(20) + columns.join("")
}

// Three items' codes, each with the spaces that come before its description.
pub table Codes | first: Str  | second: Str | third: Str {
  mixed         | "A-100    " | "A-200    " | "AB-3     "
  numeric       | "1001     " | "1002     " | "1003     "
  flush_right   | "   1001  " | "     12  " | "1000003  "
  full          | "A-100    " | "AB-20000 " | "AB-30000 "
  tight         | "00441701 " | "00441702 " | "00441703 "
}

// The recipe as Save leaves it, with its columns fixed where they are on these lines.
pub fn saved_on(lines: [Line], marked: Recipe) -> Recipe {
  json.decode<Recipe>(json.encode(marked.pinned(extract(lines, marked).layouts)))
}

// Marks every line, and saves the recipe.
pub fn saved_from(report: [(Role, Text)]) -> Recipe {
  lines = report.map(((_, text)) => Line(text))
  saved_on(lines, recipe_marking(lines, report.map(((role, _)) => some(role))))
}

// Returns the table, and the lines that have any problem.
pub fn read_with(saved: Recipe, report: [Text]) -> (Extraction, List<Int>) {
  lines = report.map(text => Line(text))
  found = extract(lines, saved)
  (found, problems.find(lines, found, []).flat_map(problem => problem.lines))
}
