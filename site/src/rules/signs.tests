import ./recipe { Recipe }

// An indented line is a wrap, and the others are details.
fn extracted(report: Str, columns: Layout) -> (List<Line>, Extraction) {
  lines = printout.read_lines(report)
  var marked = Recipe {}
  for line in lines {
    marked.mark(line.text, if line.at(0) == ' ' { :wrap } else { :detail })
  }

  marked.layouts[:detail] = columns
  found = extraction.extract(lines, marked)
  (lines, found)
}

fn bare_in_second_column(report: Str) -> List<Int> {
  (lines, found) = extracted(report, Layout.with_edges([2]))
  bare_lines(lines, found, :detail, 1)
}

test bare_in_second_column {
  "A -\nB\nC +\nD CR\nE (\nF )\nG $" => [0, 3, 4, 5]
  "A - $\nB €-\nC -¥"                => [0, 1, 2]
  "A --\nB --"                       => [0, 1]
  "A\n  CR"                          => [1]
  "A +\nB $\nC"                      => []
  "A -\nB EA"                        => []
  "A -\nB 5"                         => []
  "A -\n  EA"                        => []
  "A C\nB RC"                        => []
}

fn joined(report: Str, columns: Layout) -> Text {
  (lines, found) = extracted(report, columns)
  column = without_edge(lines, found, :detail, 2).columns[1]
  "{column.kind.name} {column.name}".trim()
}

fn kind_once_joined(report: Str) -> Text { joined(report, Layout.with_edges([2, 7])) }

test kind_once_joined {
  "A -    8\nB      9\nC" => "number"
  "A 1000 CR\nB 2000"     => "number"
  "A 8\n       CR"        => "number"
  "A -    8\nB      N/A"  => "text"
  "A -    8\nB -"         => "text"
  "A -    8\n       9"    => "text"
  "A $    8\nB $    9"    => "text"
  "A    007"              => "text"
}

test "joined signs take the name of their figures, and are only left out if both were" {
  var columns = Layout.with_edges([2, 7])
  columns.rename(2, "Value")
  expect joined("A -    8", columns) == "number Value"
  columns.set_kind(1, :left_out)
  expect joined("A -    8", columns) == "number Value"
  columns.set_kind(2, :left_out)
  expect joined("A -    8", columns) == "left_out Value"
}
