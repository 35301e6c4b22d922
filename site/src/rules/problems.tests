import ../samples/samples
import ./edges
import ./helpers { columns_at, recipe_marking }
import ./layout { Layout }
import ./recipe { Recipe }
import ./role { Role }

fn problems_of(report: Str, marked: Recipe) -> List<Problem> {
  lines = printout.read_lines(report)
  found = extraction.extract(lines, marked)
  find(lines, found, totals.check(lines, found))
}

expect problems_of(samples.january, samples.finished_recipe()).is_empty()

test "January's recipe points out what's new in February" {
  found = problems_of(samples.february, samples.finished_recipe())
  expect found[0] == Problem { fault: :unrecognized, lines: [14] }
  expect found[1]
    == Problem { fault: :cut(:detail, Cut { edge: 50, through: :number }), lines: [9] }
  expect found.size == 3 and found[2].fault is :mismatch(_) and found[2].lines == [33, 68]
}

test "an edge through a heading's number is flagged too" {
  var marked = samples.finished_recipe()
  marked.layouts[:heading] = Layout.with_edges([12])
  expect problems_of(samples.january, marked) == [
    Problem { fault: :cut(:heading, Cut { edge: 12, through: :number }), lines: [5, 30, 35, 54] },
  ]
}

test "a figure that overflowed into stars is reported" {
  expect problems_of(samples.january.replace("18.50", "*****"), samples.finished_recipe())
    == [Problem { fault: :not_a_number(7), lines: [7] }]
}

test "a wrap is reported if its detail is unrecognized" {
  report = samples.january.lines()
    .map(line => if line.contains("FB-1040") { "???" } else { line })
    .join("\n")
  expect problems_of(report, samples.finished_recipe())[..2]
    == [Problem { fault: :unrecognized, lines: [7] }, Problem { fault: :stranded_wrap, lines: [8] }]
}

test "a heading that falls wholly in a column that's left out is reported" {
  var marked = samples.finished_recipe()
  marked.mark("YARD 9", :heading)
  expect problems_of("YARD 9", marked) == [Problem { fault: :empty_heading, lines: [0] }]
}

test "a number that's cut is listed on every kind of line that has edges" {
  (band, role) = each(
    (Band.heading, Role.heading),
    (Band.subheading, Role.subheading),
    (Band.detail, Role.detail),
    (Band.detail, Role.wrap),
    (Band.second_line, Role.second_line),
  )
  var marked = Recipe {}
  marked.mark("NUT", :detail)
  marked.mark("BAY 1,200", role)
  edge = each(5..9)
  marked.layouts[band] = Layout.with_edges([4, edge])
  expect problems_of("NUT\nBAY 1,200", marked)
    == [Problem { fault: :cut(band, Cut { edge, through: :number }), lines: [1] }]
}

// What's printed on each side of a credit, and before a debit.
table Style    | before: Str | after: Str | debit: Str {
  dash_first   | "-"         | ""         | ""
  dash_or_plus | "-"         | ""         | "+"
  dash_dollar  | "-$"        | ""         | ""
  pound_dash   | "£-"        | ""         | "£"
  dash_last    | ""          | "-"        | ""
  letters      | ""          | "CR"       | ""
  brackets     | "("         | ")"        | ""
}

type Gap = Int where 0 <= it <= 6
type Values = List<i16> where 1 <= it.size <= 12

fn signed(value: Int, style: Style, gap: Gap) -> Text {
  (before, after) = if value < 0 { (style.before, style.after) } else { (style.debit, "") }
  before.pad_end(2) + "{value.abs()}.00".pad_start(9) + " ".repeat(gap) + after
}

// A detail for each value, with a quantity on its left.
fn ledger(values: Values, style: Style, gap: Gap) -> (List<Line>, Recipe) {
  lines = values.map(value => Line("BOLT   4  {signed(value, style, gap)}"))
  marked = recipe_marking(lines, List.filled(lines.size, some(Role.detail)))
  (lines, marked)
}

test "a credit is negative or is on the list, wherever its sign is printed" (
  values: Values,
  style: Style,
  gap: Gap,
) {
  (lines, marked) = ledger(values, style, gap)
  found = extraction.extract(lines, marked)
  listed = find(lines, found, []).flat_map(problem => problem.lines)
  for i, value in values {
    if value >= 0 { continue }
    expect listed.has(i) or found.rows[i].cells.any(cell => cell.amount?.plain() == "{value}.00")
  }
}

// Removes every edge but the two beside the quantity, starting from either end.
fn join_values(lines: [Line], edit marked: Recipe, starts_at_right: Bool) {
  loop {
    found = extraction.extract(lines, marked)
    last = found.fields.size - 1
    if last == 2 { return }
    marked.layouts[:detail] =
      edges.with_removed(lines, found, :detail, if starts_at_right { last } else { 3 })
  }
}

test "once signs are joined to their figures, every amount is right and nothing is listed" (
  values: Values,
  style: Style,
  gap: Gap,
  starts_at_right: Bool,
) {
  if values.all(value => value >= 0) { return }
  (lines, recipe) = ledger(values, style, gap)
  var marked = recipe
  join_values(lines, edit marked, starts_at_right)
  found = extraction.extract(lines, marked)
  expect found.rows.map(row => row.cells[2].amount?.plain() else "")
    == values.map(value => "{value}.00")
  expect find(lines, found, []).is_empty()
}

// The problems of a ledger whose values are one column, and whose total is printed as they are.
fn problems_with_total(values: Values, total: Int, style: Style, gap: Gap) -> List<Problem> {
  (details, recipe) = ledger(values, style, gap)
  lines = details + [Line("TOTAL     {signed(total, style, gap)}")]
  var marked = recipe
  marked.layouts[:detail] = columns_at([5, 9], [2])
  marked.mark(lines[values.size].text, :total)
  found = extraction.extract(lines, marked)
  checks = totals.check(lines, found)
  expect checks.size == 1
  find(lines, found, checks)
}

expect problems_with_total([-8], -8, :dash_first, 0).is_empty()

test "a total agrees just when its sign is right, wherever that's printed" (
  values: Values,
  style: Style,
  gap: Gap,
) {
  sum = values.sum(value => Int(value))
  expect problems_with_total(values, sum, style, gap).is_empty()
  expect problems_with_total(values, -sum, style, gap).is_empty() == (sum == 0)
}

test "an overprinted line is a problem just when it's a detail, a second line or a wrap" (
  role: Role,
) {
  var marked = Recipe {}
  marked.mark("NUT", :detail)
  marked.mark("BAY", role)
  expected: List<Problem> = match role {
    :detail | :wrap => [Problem { fault: :overprinted, lines: [2, 3] }]
    :second_line => [
      Problem { fault: :stranded_second_line, lines: [2, 3] },
      Problem { fault: :overprinted, lines: [2, 3] },
    ]
    else => []
  }

  expect problems_of("NUT\r\nBAY\rBAY\rBAY\r\r\nNUT", marked) == expected
}

// A detail, its wrap, its second line and that line's wrap. Both kinds have a column of numbers.
fn problems_with_second_line(second: Str, wrap: Str, positions: [Int]) -> List<Problem> {
  printed: List<Text> = ["BOLT        1200", "ZINC 45", second, wrap]
  marked = recipe_marking(
    printed.map(text => Line(text)),
    [:detail, :wrap, :second_line, :wrap],
    details: columns_at([8], [1]),
    second_lines: columns_at(positions, [positions.size]),
  )
  problems_of(printed.join("\n"), marked)
}

test "a second line and its wrap are checked at their own edges, and no other line is" {
  expect problems_with_second_line("ACME          5", "CO", [6, 14]).is_empty()
  expect problems_with_second_line("ACME          5", "CO     99", [6, 14]).is_empty()
  expect problems_with_second_line("ACME          5", "CO   99", [6, 14])
    == [Problem { fault: :cut(:second_line, Cut { edge: 6, through: :number }), lines: [3] }]
  expect problems_with_second_line("ACME          N/A", "CO", [6, 14])
    == [Problem { fault: :not_a_number(4), lines: [2] }]
  expect problems_with_second_line("ACME   -      5", "CO", [6, 14])
    == [Problem { fault: :bare_signs(3), lines: [2] }]
}
