import ../helpers { Codes, Figures, Printed, expect_right, expect_right_after_one_mark }

table Sign | text: Str {
  dash     | "-"
  letters  | "CR"
  spaced   | " CR"
}

// The code is that of a detail or is blank, and each figure ends at a multiple of 12.
fn ledger_line(code: Str, name: Str, figures: [Text]) -> Text {
  code.pad_end(9) + name.pad_end(15) + figures.map(figure => figure.pad_start(12)).join("")
}

test "a line that starts with an item's code is never a second line, wherever its figures end" (
  codes: Codes,
  sign: Sign,
  figures: Figures,
) {
  credits = List.filled(figures, "3{sign.text}".text())
  reorder: List<Text> = ["16" + " ".repeat(sign.text.size)]
  marked: Printed = [
    (:detail, ledger_line(codes.first, "FLAT WASHER", List.filled(figures, "0.00"))),
    (:second_line, ledger_line("", "NORTHERN BOLT", reorder)),
  ]
  expect_right_after_one_mark(
    marked,
    marked + [
      (:detail, ledger_line(codes.second, "CABLE TIE", credits)),
      (:second_line, ledger_line("", "ACME", reorder)),
      (:detail, ledger_line(codes.third, "O-RING", credits)),
    ],
  )
}

test "a second line may start further left than the marked one, but for where the codes are" {
  marked: Printed = [
    (:detail, "A-100    HEX BOLT                10"),
    (:second_line, "                   B-11    5"),
  ]
  expect_right(marked, [(:second_line, "    ACME CORP      B-12   16")])
  expect_right(
    [marked[0], (:second_line, "   5   ACME        B-11    5")],
    [(:second_line, "1200   ACME        B-12   16")],
  )
}
