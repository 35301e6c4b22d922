import ./layout { Layout }
import ./printout { Line }
import ./problems
import ./recipe { Recipe }
import ./spreadsheet
import ./totals

table Figure   | printed: Str | is_zero: Bool {
  plain_zero   | "0"          | true
  cents        | "0.00"       | true
  bare_point   | ".00"        | true
  minus_after  | "0-"         | true
  minus_before | "-0"         | true
  bracketed    | "(0.0)"      | true
  credit       | "0 CR"       | true
  dollars      | "$000"       | true
  ten          | "10"         | false
  owed         | "3-"         | false
  least        | ".000001"    | false
  empty        | ""           | false
  dash         | "-"          | false
  letter       | "O"          | false
  with_unit    | "0 EA"       | false
}

// `reorder` is on the item's second line, if it has one.
data Item { on_hand: Figure, on_order: Figure, reorder: Figure? = none }
data Ticks { on_hand: Bool = false, on_order: Bool = false, reorder: Bool = false }

// A column of text, and then one of numbers for each tick.
fn layout_with(ticks: [Bool]) -> Layout {
  var columns = Layout.with_edges(List.filled_by(ticks.size, i => 10 * (i + 1)))
  for i, tick in ticks {
    columns.set_kind(i + 1, :number)
    columns.set_skips_zeros(i + 1, tick)
  }

  columns
}

// Prints the items and a total, and marks every line.
fn printed(items: [Item], ticks: Ticks) -> (List<Line>, Recipe) {
  var marked = Recipe {}
  for number, item in items {
    figures = item.on_hand.printed.pad_start(10) + item.on_order.printed.pad_start(10)
    marked.mark(Line("I{number}".pad_end(10) + figures).text, :detail)
    reorder = item.reorder else continue
    marked.mark(Line("  V{number}".pad_end(10) + reorder.printed.pad_start(10)).text, :second_line)
  }

  marked.mark("TOTAL".pad_end(10) + "10".pad_start(10) + "10".pad_start(10), :total)
  lines = marked.examples.map(example => Line(example.text))
  marked.mark("  VENDOR", :second_line)
  marked.layouts[:detail] = layout_with([ticks.on_hand, ticks.on_order])
  marked.layouts[:second_line] = layout_with([ticks.reorder])
  (lines, marked)
}

fn exported_items(items: [Item], ticks: Ticks) -> List<Text> {
  (lines, marked) = printed(items, ticks)
  spreadsheet.grid(extraction.extract(lines, marked))[1..].map(row => copy row[0])
}

test "zero is zero however it's printed, and nothing else is" {
  figure = each(Figure.all)
  kept = exported_items([Item { on_hand: figure, on_order: :ten }], Ticks { on_hand: true })
  expect kept.is_empty() == figure.is_zero
}

test "a row with no second line isn't zero there" {
  item = Item { on_hand: :cents, on_order: :cents }
  items = [Item { ..item, reorder: :cents }, item, Item { ..item, reorder: :ten }]
  expect exported_items(items, Ticks { on_hand: each(false, true), reorder: true }) == ["I1", "I2"]
}

test "the rows that stay are those that a clerk wouldn't delete" (items: List<Item>, ticks: Ticks) {
  var expected = List<Text>()
  for number, item in items {
    var are_zero = List<Bool>()
    if ticks.on_hand { are_zero.push(item.on_hand.is_zero) }
    if ticks.on_order { are_zero.push(item.on_order.is_zero) }
    if ticks.reorder { are_zero.push(item.reorder?.is_zero else false) }
    if are_zero.is_empty() or are_zero.has(false) { expected.push("I{number}") }
  }

  expect exported_items(items, ticks) == expected
}

fn checked(items: [Item], ticks: Ticks) -> (List<totals.Check>, List<problems.Problem>) {
  (lines, marked) = printed(items, ticks)
  found = extraction.extract(lines, marked)
  checks = totals.check(lines, found)
  (checks, problems.find(lines, found, checks))
}

test "ticks neither make nor hide a problem, nor change a total's check" (
  items: List<Item>,
  ticks: Ticks,
) {
  expect checked(items, ticks) == checked(items, Ticks {})
}

test "a recipe's tick counts for nothing on a column that has no box" {
  var marked = Recipe {}, columns = layout_with([true])
  marked.mark("DEPOT:    0", :heading)
  marked.mark("0         0", :detail)
  marked.layouts[:heading] = copy columns
  columns.set_skips_zeros(0, true)
  columns.set_skips_zeros(1, false)
  marked.layouts[:detail] = columns
  found = extraction.extract(marked.examples.map(example => Line(example.text)), marked)
  expect found.fields.all(field => not field.skips_zeros) and table_rows(found).size == 1
}
