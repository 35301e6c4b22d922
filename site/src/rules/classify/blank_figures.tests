import ../helpers { Codes, Figures, Printed, expect_right, expect_right_after_one_mark, stock_line }
import ../role { Role }

// A heading as it's marked, and another of its kind.
table Unlabeled | first: Str                             | later: Str {
  words         | "HARDWARE STORE"                       | "SOFTWARE STORE"
  one_word      | "HARDWARE"                             | "GARDEN TOOLS"
  numbered      | "01 MAIN WAREHOUSE"                    | "02 SOUTH WAREHOUSE"
  long_number   | "0001 NEW WAREHOUSE"                   | "0002 OLD WAREHOUSE"
  coded         | "W1 NORTH QUAY"                        | "W2 SOUTH QUAY"
  managed       | "NORTH QUAY                MANAGER AL" | "SOUTH QUAY                MANAGER JO"
}

table Item | name: Str {
  word     | "WASHER"
  words    | "WING NUT"
  sized    | "3 RING BINDER"
}

test "an item with blank figures is never a heading, and the headings around it still are" (
  heading: Unlabeled,
  is_subheading: Bool,
  codes: Codes,
  item: Item,
  figures: Figures,
) {
  role: Role = if is_subheading { :subheading } else { :heading }
  marked: Printed = [
    (role, heading.first),
    (:detail, stock_line(codes.first, "HEX BOLT", 10, figures)),
  ]
  expect_right(marked, [(role, heading.later)])
  expect_right_after_one_mark(
    marked,
    marked + [
      (:detail, codes.second + item.name),
      (role, heading.later),
      (:detail, codes.third + item.name),
      (:detail, stock_line(codes.third, item.name, 1, figures)),
    ],
  )
}
