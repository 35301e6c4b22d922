import ./extraction { extract }
import ./helpers { columns_at, extract_details, read_wrapped, saved_from }
import ./lost_text { as_earlier, bolt, is_listed }
import ./problems
import ./recipe { Recipe }

// Drags the headings' first edge, in a report with this heading.
fn drag(edit saved: Recipe, text: Text, position: Size) {
  lines = [text, bolt].map(printed => Line(printed))
  saved.layouts[:heading] = with_moved(lines, extract(lines, saved), :heading, 1, position)
}

test "dragging a label's edge over a heading's number leaves it out by choice, until it's dragged back" {
  marked = "   DEPOT: 01 MAIN"
  var saved = saved_from([(:heading, marked), (:detail, bolt)])
  drag(edit saved, marked, 12)
  expect not is_listed(saved, marked) and not is_listed(as_earlier(saved), marked)
  drag(edit saved, marked, 9)
  expect is_listed(saved, "DEPOT: 02 EAST")
}

test "an edge that's dragged after a label, or the wrong way, is no choice to lose anything" {
  marked = "   DEPOT: 01 MAIN"
  var saved = saved_from([(:heading, marked), (:detail, bolt)])
  (printed, position) = each(("      DEPOT: 2 BY", 12), ("DEPOT: 02 EAST", 10))
  drag(edit saved, printed, position)
  expect is_listed(saved, if position == 12 { marked } else { printed })
}

fn joined(report: Str, columns: Layout) -> Text {
  (lines, found) = read_wrapped(report, columns)
  column = with_removed(lines, found, :detail, 2).columns[1]
  "{column.kind.name} {column.name}".trim()
}

fn kind_once_joined(report: Str) -> Text { joined(report, Layout.with_edges([2, 7])) }

test kind_once_joined {
  "A -    8\nB      9\nC" => "number"
  "A 1000 CR\nB 2000"     => "number"
  "A 8\n       CR"        => "number"
  "A -    8\nB      N/A"  => "text"
  "A -    8\nB -"         => "text"
  "A -    8\n       9"    => "text"
  "A $    8\nB $    9"    => "text"
  "A    007"              => "text"
}

test "joined signs take the name of their figures, and are only left out if both were" {
  var columns = Layout.with_edges([2, 7])
  columns.rename(2, "Value")
  expect joined("A -    8", columns) == "number Value"
  columns.set_kind(1, :left_out)
  expect joined("A -    8", columns) == "number Value"
  columns.set_kind(2, :left_out)
  expect joined("A -    8", columns) == "left_out Value"
}

// Whether the table has the amount that's printed, and whether an edge is said to cut a number.
// There's a column of numbers on each side of the edge.
fn read_with_edge(printed: Str, edge: Int) -> (Bool, Bool) {
  lines = printout.read_lines("  {printed}")
  found = extract_details(lines, columns_at([edge], [0, 1]))
  amounts = found.rows[0].cells.filter_map(cell => cell.amount)
  is_flagged = is_listed_as_cut(problems.find(lines, found, []), edge)
  (amounts.size == 1 and amounts.first() == amount.parse(printed), is_flagged)
}

fn is_listed_as_cut(listed: [problems.Problem], edge: Int) -> Bool {
  listed.any(problem => problem.fault == :cut(:detail, cuts.Cut { edge, through: :number }))
}

test "an edge that changes an amount is flagged, and is moved to where it doesn't" {
  size = each("", "$", "£ ") + each("7", "1,200", "4.50", ".50", "12.")
  gap = each("", " ")
  printed = each(size, "-{gap}{size}", "{size}{gap}-", "{size}{gap}CR", "({gap}{size}{gap})")
  for edge in 1..printed.size + 4 {
    (is_right, is_flagged) = read_with_edge(printed, edge)
    expect is_right or is_flagged

    lines = printout.read_lines("  {printed}")
    found = extract_details(lines, columns_at([edge], [0, 1]))
    clear = clear_position(lines, found, :detail, edge) else panic("the margin is clear")
    expect read_with_edge(printed, clear) == (true, false)
  }
}
