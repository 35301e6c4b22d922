const marked: List<Example> = [
  Example { role: :header, text: "INV40   STOCK AT 31 JANUARY 2027     PAGE  1" },
  Example { role: :heading, text: "DEPOT: 01 NORTH" },
  Example { role: :detail, text: "HB-10   HEX BOLT, ZINC    1,200     0.25    300.00" },
  Example { role: :wrap, text: "        PLATED" },
  Example { role: :total, text: "  TOTAL NORTH             1,200             300.00" },
  Example { role: :footer, text: "                    - 1 -" },
]

fn verdict(text: Str, examples: [Example]) -> Verdict { classify([Line(text)], examples)[0] }
fn role(text: Str) -> Role? { verdict(text, marked).role() }

expect verdict("  ", marked) == :blank
expect verdict("ANYTHING", []) == :unlike_any

test "a line takes the role of the example that has its shape" {
  expect role("INV40   STOCK AT 28 FEBRUARY 2027    PAGE 12") == :header
  expect role("DEPOT: 17 SOUTH DOCK   (CONTINUED)") == :heading
  expect role("N-2     NUT                   5-   12.00     60.00-") == :detail
  expect role("        100 TO A BOX") == :wrap
  expect role("GRAND TOTAL              21,205           9,360.00") == :total
  expect role("                   - 12 -") == :footer
}

test "a detail may have a blank value, a long description or a misleading word" {
  expect role(
    each(
      "N-2     NUT                   5",
      "        NUT                   5    12.00     60.00",
      "N-2     NUT FOR A HEX BAR 1,005    12.00     60.00",
      "S-1     TOTAL STATION         1   900.00    900.00",
      "INV40   STOCK PAGE            1     2.00      2.00",
    )
  ) == :detail
}

test "a line that's like no example is unrecognized" {
  expect verdict(
    each(
      "        *** RECOUNT ORDERED ***",
      "NOTE: SEE MANAGER",
      "N-2     NUT",
      "ITEM    DESCRIPTION         QTY     COST     VALUE",
      "-----   -----------       -----     ----    ------",
    ),
    marked,
  ) == :unlike_any
}

test "a total isn't taken for a detail before any total is marked" {
  expect verdict("        TOTAL             1,200             300.00", marked[..4]) == :unlike_any
}

test "a heading with no label is known by where it starts" {
  examples = [Example { role: :heading, text: "NORTH DEPOT" }]
  expect verdict("SOUTH DOCK", examples).role() == :heading
  expect verdict(each("  SOUTH DOCK", "NOTE: SEE MANAGER"), examples) == :unlike_any
}

test "a line that could be either of two roles is given neither" {
  examples = [
    Example { role: :subheading, text: "  BOLTS" },
    Example { role: :wrap, text: "  PLATED" },
  ]
  expect verdict("  NUTS", examples) is :torn(_, _)
  expect verdict("  PLATED", examples) == :known(:wrap, 1)
}

test "data isn't dropped for a chance likeness to another kind of line" {
  (other_role, other, text) = each(
    (Role.header, "      01/31/27", "        500"),
    (Role.footer, "           1", "        500"),
    (Role.total, "        TOTAL             1,200", "        TOTAL LENGTH 12"),
    (Role.total, "        TOTAL             1,200", "102     TOTAL CARE            0"),
    (Role.heading, "        STORE 12 EAST", "        STORE UPRIGHT"),
  )
  examples = marked[2..4].list() + [Example { role: other_role, text: other }]
  expect verdict(text, examples).is_unrecognized()
}
