import ../helpers { Figures, Printed, expect_right, expect_right_after_one_mark, stock_line }

table Forward | carried: Str      | brought: Str {
  forward     | "CARRIED FORWARD" | "BROUGHT FORWARD"
  short       | "C/F"             | "B/F"
  unalike     | "CARRIED OVER"    | "BALANCE"
  numbered    | "TO PAGE 2"       | "FROM PAGE 1"
  total       | "TOTAL SO FAR"    | "BROUGHT FORWARD"
}

// Lots are printed under their item's code, and have none of their own.
type Coding = coded | lots | marked_lots | uncoded

test "a total that's brought forward is never a row, and the items around it still are" (
  pages: List<List<u8>>,
  forward: Forward,
  coding: Coding,
  figures: Figures,
) {
  first_code = if coding == :uncoded { "" } else { "A-100" }
  code = if coding == :coded { "A-200" } else { "" }
  var sum = 1000
  var marked: Printed = [
    (:header, "STOCK LIST    PAGE 1"),
    (:detail, stock_line(first_code, "HEX BOLT", sum, figures)),
    (:total, stock_line("", forward.carried, sum, figures)),
  ]
  var report: Printed = copy marked[..2]
  if coding == :marked_lots { marked.push((:detail, stock_line("", "RIVET", 1, figures))) }
  for page, quantities in pages {
    report.push((:total, stock_line("", forward.carried, sum, figures)))
    report.push((:header, "STOCK LIST    PAGE {page + 2}"))
    report.push((:total, stock_line("", forward.brought, sum, figures)))
    for quantity in quantities {
      report.push((:detail, stock_line(code, "WING NUT", quantity, figures)))
      sum += quantity
    }
  }

  expect_right_after_one_mark(marked, report)
}

test "a line that repeats a total keeps the mark that it's given" (role: Role) {
  report: Printed = [
    (:total, stock_line("", "CARRIED FORWARD", 14, 2)),
    (role, stock_line("", "BROUGHT FORWARD", 14, 2)),
  ]
  expect_right(report, report)
}

test "an item may have the figures of the total above, if it has a code or follows another" {
  marked: Printed = [
    (:detail, stock_line("A-100", "HEX BOLT", 14, 2)),
    (:total, stock_line("", "CARRIED FORWARD", 14, 2)),
  ]
  expect_right(
    marked,
    marked + [
      (:detail, stock_line("A-200", "WING NUT", 14, 2)),
      (:detail, stock_line("", "WING NUT", 14, 2)),
    ],
  )
}
