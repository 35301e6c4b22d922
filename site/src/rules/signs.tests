import ./helpers { recipe_marking }
import ./role { Role }

// An indented line is a wrap, and the others are details.
fn read_wrapped(report: Str, columns: Layout) -> (List<Line>, Extraction) {
  lines = printout.read_lines(report)
  roles = lines.map(line => some(if line.at(0) == ' ' { Role.wrap } else { Role.detail }))
  found = extraction.extract(lines, recipe_marking(lines, roles, details: columns))
  (lines, found)
}

fn bare_in_second_column(report: Str) -> List<Int> {
  (lines, found) = read_wrapped(report, Layout.with_edges([2]))
  bare_lines(lines, found, :detail, 1)
}

test bare_in_second_column {
  "A -\nB\nC +\nD CR\nE (\nF )\nG $" => [0, 3, 4, 5]
  "A - $\nB €-\nC -¥"                => [0, 1, 2]
  "A --\nB --"                       => [0, 1]
  "A\n  CR"                          => [1]
  "A +\nB $\nC"                      => []
  "A -\nB EA"                        => []
  "A -\nB 5"                         => []
  "A -\n  EA"                        => []
  "A C\nB RC"                        => []
}

fn joined(report: Str, columns: Layout) -> Text {
  (lines, found) = read_wrapped(report, columns)
  column = without_edge(lines, found, :detail, 2).columns[1]
  "{column.kind.name} {column.name}".trim()
}

fn kind_once_joined(report: Str) -> Text { joined(report, Layout.with_edges([2, 7])) }

test kind_once_joined {
  "A -    8\nB      9\nC" => "number"
  "A 1000 CR\nB 2000"     => "number"
  "A 8\n       CR"        => "number"
  "A -    8\nB      N/A"  => "text"
  "A -    8\nB -"         => "text"
  "A -    8\n       9"    => "text"
  "A $    8\nB $    9"    => "text"
  "A    007"              => "text"
}

test "joined signs take the name of their figures, and are only left out if both were" {
  var columns = Layout.with_edges([2, 7])
  columns.rename(2, "Value")
  expect joined("A -    8", columns) == "number Value"
  columns.set_kind(1, :left_out)
  expect joined("A -    8", columns) == "number Value"
  columns.set_kind(2, :left_out)
  expect joined("A -    8", columns) == "left_out Value"
}
