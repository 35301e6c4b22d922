import ../samples/samples

fn checked(report: Str) -> List<Text> {
  lines = printout.read_lines(report)
  check(lines, extraction.extract(lines, samples.marked_recipe())).map(
    found => "{found.line + 1}: {found.printed.plain()} {if found.agrees() { "ok" } else { found.sum.plain() }}"
  )
}

test "each warehouse's total and the grand total agree with the rows" {
  expect checked(samples.january) == [
    "34: 3488 ok", "34: 11039.10 ok", "46: 251 ok", "46: 12447.40 ok",
    "65: 2564 ok", "65: 17552.30 ok", "67: 6303 ok", "67: 41038.80 ok",
  ]
}

test "a row that's missing shows in the totals that cover it" {
  damaged = samples.january.lines()
    .map(line => if line.contains("IMPELLER") { "" } else { line })
    .join("\n")
  expect checked(damaged).filter(found => not found.ends_with("ok"))
    == ["46: 251 204", "46: 12447.40 11211.30", "67: 6303 6256", "67: 41038.80 39802.70"]
}

test "a label's number isn't a figure" {
  found = figures(Line("* TOTAL BAY 01   QTY: 12   3 4.50   $ 7.00 CR"), Layout())
  expect found.map(((_, figure)) => figure.plain()) == ["12", "3", "4.50", "-7.00"]
}

test "a sign that stands apart is a figure's only if they're in one column" {
  line = Line("TOTAL  14  -   8.00 **")
  expect figures(line, Layout.with_edges([6, 10])).map(found => found.1.plain()) == ["14", "-8.00"]
  expect figures(line, Layout.with_edges([6, 13])).map(found => found.1.plain()) == ["-14", "8.00"]
  expect figures(line, Layout.with_edges([6, 10, 13])).map(found => found.1.plain())
    == ["14", "8.00"]
}

test "a total may be that of one subheading" {
  subtotal = "    TOTAL PUMPS".pad_end(57) + "69"
  report = samples.january.replace("    TOTAL WAREHOUSE 02", "{subtotal}\n    TOTAL WAREHOUSE 02")
  expect checked(report)[2..4] == ["46: 69 ok", "47: 251 ok"]
}
