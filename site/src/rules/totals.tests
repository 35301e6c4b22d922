import ../samples/samples
import ./helpers { columns_at, recipe_marking }
import ./role { Role }

fn checked(report: Str) -> List<Text> {
  lines = printout.read_lines(report)
  check(lines, extraction.extract(lines, samples.marked_recipe())).map(
    found => "{found.line + 1}: {found.printed.plain()} {if found.agrees() { "ok" } else { found.sum.plain() }}"
  )
}

test "each warehouse's total and the grand total agree with the rows" {
  expect checked(samples.january) == [
    "34: 3488 ok", "34: 11039.10 ok", "46: 251 ok", "46: 12447.40 ok",
    "65: 2564 ok", "65: 17552.30 ok", "67: 6303 ok", "67: 41038.80 ok",
  ]
}

test "a row that's missing shows in the totals that cover it" {
  damaged = samples.january.lines()
    .map(line => if line.contains("IMPELLER") { "" } else { line })
    .join("\n")
  expect checked(damaged).filter(found => not found.ends_with("ok"))
    == ["46: 251 204", "46: 12447.40 11211.30", "67: 6303 6256", "67: 41038.80 39802.70"]
}

test "a label's number isn't a figure" {
  found = figures(Line("* TOTAL BAY 01   QTY: 12   3 4.50   $ 7.00 CR"), Layout())
  expect found.map(((_, figure)) => figure.plain()) == ["12", "3", "4.50", "-7.00"]
}

test "a sign that stands apart is a figure's only if they're in one column" {
  line = Line("TOTAL  14  -   8.00 **")
  expect figures(line, Layout.with_edges([6, 10])).map(found => found.1.plain()) == ["14", "-8.00"]
  expect figures(line, Layout.with_edges([6, 13])).map(found => found.1.plain()) == ["-14", "8.00"]
  expect figures(line, Layout.with_edges([6, 10, 13])).map(found => found.1.plain())
    == ["14", "8.00"]
}

test "a total may be that of one subheading" {
  subtotal = "    TOTAL PUMPS".pad_end(57) + "69"
  report = samples.january.replace("    TOTAL WAREHOUSE 02", "{subtotal}\n    TOTAL WAREHOUSE 02")
  expect checked(report)[2..4] == ["46: 69 ok", "47: 251 ok"]
}

fn is_fully_checked(detail: Str, total: Str) -> Bool {
  lines = [Line(detail), Line(total)]
  found = extraction.extract(lines, recipe_marking(lines, [:detail, :total]))
  not_fully_checked(lines, found, check(lines, found)).is_empty()
}

// What a total may print under a column. `after` follows the place of the last digit.
table Slot   | text: Str   | after: Str | has_figure: Bool | overflows: Bool {
  empty      | ""          | ""         | false            | false
  plain      | "33.00"     | ""         | true             | false
  flagged    | "33.00"     | " **"      | true             | false
  stars      | "******"    | ""         | false            | true
  one_star   | "*"         | ""         | false            | true
  masked     | "$*,***.**" | ""         | false            | true
  credit     | "*****"     | "CR"       | false            | true
  full_width | "*"         | ""         | false            | true
}

table Label | text: Str {
  plain     | "TOTAL"
  numbered  | "TOTAL BAY 01"
  colon     | "TOTAL:"
  opened    | "** TOTAL"
  closed    | "GRAND TOTAL **"
  framed    | "*** GRAND TOTAL ***"
}

test "a total is fully checked just when it has a figure, and none has overflowed" (
  label: Label,
  first: Slot,
  second: Slot,
  third: Slot,
) {
  slots = [first, second, third]
  var detail = "BOLT", total = label.text.text()
  for i, slot in slots {
    end = 32 + 14 * i
    text = if slot == :full_width {
      slot.text.repeat(end - total.size - 1)
    } else {
      slot.text.text()
    }

    detail = detail.pad_end(end - 5) + "33.00"
    total = (total.pad_end(end - text.size) + text + slot.after).trim_end()
  }

  expect is_fully_checked(detail, total)
    == (slots.any(slot => slot.has_figure) and not slots.any(slot => slot.overflows))
}

test is_fully_checked {
  "10  BOLT    25.00", "** TOTAL    25.00"            => true
  "10  BOLT    25.00", "**  TOTAL   25.00"            => false
  "BOLT     10   25.00", "** TOTAL **   25.00"        => true
  "BOLT     10   25.00", "TOTAL:   **   25.00"        => false
  "BOLT     10   25.00", "TOTAL:*****   25.00"        => false
  "BOLT     10 250", "TOTAL    10 ***"                => false
  "BOLT     10   25.00", "TOTAL    10   25.00  **"    => true
  "BOLT     10   25.00", "TOTAL    10           ****" => false
  "BOLT     EA   25.00", "TOTAL    **   25.00"        => true
  "BOLT     EA", "TOTAL    10"                        => false
}

// Weight is under no detail's figure, and Reorder is under Qty.
const two_items = """
  ITEM            QTY   VALUE
   VENDOR  WEIGHT REORDER
  BOLT  EACH       10   25.00
   ACME      70     5   A
  NUT   EACH        4    8.00
   ACME      20   120   B
  """

table role_by_first_word(word: Str) -> Role? {
  "BOLT" or "NUT" => :detail
  "ACME"          => :second_line
  "TOTAL"         => :total
  else            => :header
}

// The column that each figure is checked against, with the rows' sum if they differ.
fn outcome(report: Str) -> Text {
  var details = columns_at([6, 15, 21], [2, 3]), seconds = columns_at([7, 14, 21], [1, 2])
  for column, name in ["Item", "Unit", "Qty", "Value"] { details.rename(column, name) }
  for column, name in ["Vendor", "Weight", "Reorder"] { seconds.rename(column, name) }

  lines = printout.read_lines(report)
  roles = lines.map(line => role_by_first_word(line.text.words().list()[0]))
  found =
    extraction.extract(lines, recipe_marking(lines, roles, details: details, second_lines: seconds))
  checks = check(lines, found)
  var words = checks.map(
    done => found.fields[done.field].name + if done.agrees() { "" } else { "={done.sum.plain()}" }
  )
  if not not_fully_checked(lines, found, checks).is_empty() { words.push("remark") }

  words.join(" ")
}

fn outcome_of_total(total: Str) -> Text { outcome("{two_items}\n{total}") }

test outcome_of_total {
  "TOTAL      90    14   33.00" => "Qty Value Weight"
  "TOTAL      91   125   33.00" => "Reorder Value Weight=90"
  "TOTAL            15"         => "Qty=14"
  "TOTAL           124"         => "Reorder=125"
  "TOTAL                   125" => "Value=33.00"
  "TOTAL      14"               => "Weight=90"
  "TOTAL      **    14"         => "Qty remark"
  "TOTAL      90   ***"         => "Weight remark"
  "TOTAL         *  14"         => "Qty"
  "TOTAL         * 125"         => "Reorder"
}

test "a page's total may count a parted second line on either page" {
  lines = two_items.lines()
  (first, second, expected) = each(
    ("70", "20", "Weight Weight"),
    ("90", " 0", "Weight Weight"),
    ("71", "21", "Weight=70 Weight=20"),
  )
  report = "{lines[..5].join("\n")}\nTOTAL      {first}\nPAGE 2\n{lines[5]}\nTOTAL      {second}"
  expect outcome(report) == expected
}
