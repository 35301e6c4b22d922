// Lines that look like more than one kind. Each gets its own role or is unrecognized, and one mark
// settles it along with the lines like it.
import ./helpers { Printed, expect_right, expect_right_after_one_mark }
import ./role { Role }

table Forward | carried: Str      | brought: Str {
  forward     | "CARRIED FORWARD" | "BROUGHT FORWARD"
  short       | "C/F"             | "B/F"
  unalike     | "CARRIED OVER"    | "BALANCE"
  numbered    | "TO PAGE 2"       | "FROM PAGE 1"
  total       | "TOTAL SO FAR"    | "BROUGHT FORWARD"
}

// Lots are printed under their item's code, and have none of their own.
type Coding = coded | lots | marked_lots | uncoded
type Figures = Int where 1 <= it <= 7

fn stock_line(code: Str, name: Str, quantity: Int, figures: Figures) -> Text {
  columns = List.filled_by(figures, i => "{quantity * (i + 1)}".pad_start(10))
  code.pad_end(9) + name.pad_end(20) + columns.join("")
}

test "a total that's brought forward is never a row, and the items around it still are" (
  pages: List<List<u8>>,
  forward: Forward,
  coding: Coding,
  figures: Figures,
) {
  first_code = if coding == :uncoded { "" } else { "A-100" }
  code = if coding == :coded { "A-200" } else { "" }
  var sum = 1000
  var marked: Printed = [
    (:header, "STOCK LIST    PAGE 1"),
    (:detail, stock_line(first_code, "HEX BOLT", sum, figures)),
    (:total, stock_line("", forward.carried, sum, figures)),
  ]
  var report: Printed = copy marked[..2]
  if coding == :marked_lots { marked.push((:detail, stock_line("", "RIVET", 1, figures))) }
  for page, quantities in pages {
    report.push((:total, stock_line("", forward.carried, sum, figures)))
    report.push((:header, "STOCK LIST    PAGE {page + 2}"))
    report.push((:total, stock_line("", forward.brought, sum, figures)))
    for quantity in quantities {
      report.push((:detail, stock_line(code, "WING NUT", quantity, figures)))
      sum += quantity
    }
  }

  expect_right_after_one_mark(marked, report)
}

test "a line that repeats a total keeps the mark that it's given" (role: Role) {
  report: Printed = [
    (:total, stock_line("", "CARRIED FORWARD", 14, 2)),
    (role, stock_line("", "BROUGHT FORWARD", 14, 2)),
  ]
  expect_right(report, report)
}

test "an item may have the figures of the total above, if it has a code or follows another" {
  marked: Printed = [
    (:detail, stock_line("A-100", "HEX BOLT", 14, 2)),
    (:total, stock_line("", "CARRIED FORWARD", 14, 2)),
  ]
  expect_right(
    marked,
    marked + [
      (:detail, stock_line("A-200", "WING NUT", 14, 2)),
      (:detail, stock_line("", "WING NUT", 14, 2)),
    ],
  )
}

// A heading as it's marked, and another of its kind.
table Unlabeled | first: Str                             | later: Str {
  words         | "HARDWARE STORE"                       | "SOFTWARE STORE"
  one_word      | "HARDWARE"                             | "GARDEN TOOLS"
  numbered      | "01 MAIN WAREHOUSE"                    | "02 SOUTH WAREHOUSE"
  long_number   | "0001 NEW WAREHOUSE"                   | "0002 OLD WAREHOUSE"
  coded         | "W1 NORTH QUAY"                        | "W2 SOUTH QUAY"
  managed       | "NORTH QUAY                MANAGER AL" | "SOUTH QUAY                MANAGER JO"
}

// Three items' codes, each with the spaces that come before its description.
table Codes   | first: Str  | second: Str | third: Str {
  mixed       | "A-100    " | "A-200    " | "AB-3     "
  numeric     | "1001     " | "1002     " | "1003     "
  flush_right | "   1001  " | "     12  " | "1000003  "
  full        | "A-100    " | "AB-20000 " | "AB-30000 "
  tight       | "00441701 " | "00441702 " | "00441703 "
}

table Item | name: Str {
  word     | "WASHER"
  words    | "WING NUT"
  sized    | "3 RING BINDER"
}

test "an item with blank figures is never a heading, and the headings around it still are" (
  heading: Unlabeled,
  is_subheading: Bool,
  codes: Codes,
  item: Item,
  figures: Figures,
) {
  role: Role = if is_subheading { :subheading } else { :heading }
  marked: Printed = [
    (role, heading.first),
    (:detail, stock_line(codes.first, "HEX BOLT", 10, figures)),
  ]
  expect_right(marked, [(role, heading.later)])
  expect_right_after_one_mark(
    marked,
    marked + [
      (:detail, codes.second + item.name),
      (role, heading.later),
      (:detail, codes.third + item.name),
      (:detail, stock_line(codes.third, item.name, 1, figures)),
    ],
  )
}

table Sign | text: Str {
  dash     | "-"
  letters  | "CR"
  spaced   | " CR"
}

// The code is that of a detail or is blank, and each figure ends at a multiple of 12.
fn ledger_line(code: Str, name: Str, figures: [Text]) -> Text {
  code.pad_end(9) + name.pad_end(15) + figures.map(figure => figure.pad_start(12)).join("")
}

test "a line that starts with an item's code is never a second line, wherever its figures end" (
  codes: Codes,
  sign: Sign,
  figures: Figures,
) {
  credits = List.filled(figures, "3{sign.text}".text())
  reorder: List<Text> = ["16" + " ".repeat(sign.text.size)]
  marked: Printed = [
    (:detail, ledger_line(codes.first, "FLAT WASHER", List.filled(figures, "0.00"))),
    (:second_line, ledger_line("", "NORTHERN BOLT", reorder)),
  ]
  expect_right_after_one_mark(
    marked,
    marked + [
      (:detail, ledger_line(codes.second, "CABLE TIE", credits)),
      (:second_line, ledger_line("", "ACME", reorder)),
      (:detail, ledger_line(codes.third, "O-RING", credits)),
    ],
  )
}

test "a second line may start further left than the marked one, but for where the codes are" {
  marked: Printed = [
    (:detail, "A-100    HEX BOLT                10"),
    (:second_line, "                   B-11    5"),
  ]
  expect_right(marked, [(:second_line, "    ACME CORP      B-12   16")])
  expect_right(
    [marked[0], (:second_line, "   5   ACME        B-11    5")],
    [(:second_line, "1200   ACME        B-12   16")],
  )
}
