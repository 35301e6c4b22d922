import ./helpers { indented }

const marked: List<Example> = [
  Example { role: :header, text: "INV40   STOCK AT 31 JANUARY 2027     PAGE  1" },
  Example { role: :heading, text: "DEPOT: 01 NORTH" },
  Example { role: :detail, text: "HB-10   HEX BOLT, ZINC    1,200     0.25    300.00" },
  Example { role: :wrap, text: "        PLATED" },
  Example { role: :total, text: "  TOTAL NORTH             1,200             300.00" },
  Example { role: :footer, text: "                    - 1 -" },
]

fn verdict(text: Str, examples: [Example]) -> Verdict { classify([Line(text)], examples)[0] }
fn role(text: Str) -> Role? { verdict(text, marked).role() }

expect verdict("  ", marked) == :blank
expect verdict("ANYTHING", []) == :unlike_any

test "a line takes the role of the example that has its shape" {
  expect role("INV40   STOCK AT 28 FEBRUARY 2027    PAGE 12") == :header
  expect role("DEPOT: 17 SOUTH DOCK   (CONTINUED)") == :heading
  expect role("N-2     NUT                   5-   12.00     60.00-") == :detail
  expect role("        100 TO A BOX") == :wrap
  expect role("GRAND TOTAL              21,205           9,360.00") == :total
  expect role("                   - 12 -") == :footer
}

test "a detail may have a blank value, a long description or a misleading word" {
  expect role(
    each(
      "N-2     NUT                   5",
      "        NUT                   5    12.00     60.00",
      "N-2     NUT FOR A HEX BAR 1,005    12.00     60.00",
      "S-1     TOTAL STATION         1   900.00    900.00",
      "INV40   STOCK PAGE            1     2.00      2.00",
    )
  ) == :detail
}

test "a line that's like no example is unrecognized" {
  expect verdict(
    each(
      "        *** RECOUNT ORDERED ***",
      "NOTE: SEE MANAGER",
      "N-2     NUT",
      "ITEM    DESCRIPTION         QTY     COST     VALUE",
      "-----   -----------       -----     ----    ------",
    ),
    marked,
  ) == :unlike_any
}

test "a total isn't taken for a detail before any total is marked" {
  expect verdict("        TOTAL             1,200             300.00", marked[..4]) == :unlike_any
}

test "a heading with no label is known by where it starts" {
  examples = [Example { role: :heading, text: "NORTH DEPOT" }]
  expect verdict("SOUTH DOCK", examples).role() == :heading
  expect verdict(each("  SOUTH DOCK", "NOTE: SEE MANAGER"), examples) == :unlike_any
}

test "a line that could be either of two roles is given neither" {
  examples = [
    Example { role: :subheading, text: "  BOLTS" },
    Example { role: :wrap, text: "  PLATED" },
  ]
  expect verdict("  NUTS", examples) is :torn(_, _)
  expect verdict("  PLATED", examples) == :known(:wrap, 1)
}

test "data isn't dropped for a chance likeness to another kind of line" {
  (other_role, other, text) = each(
    (Role.header, "      01/31/27", "        500"),
    (Role.footer, "           1", "        500"),
    (Role.total, "        TOTAL             1,200", "        TOTAL LENGTH 12"),
    (Role.total, "        TOTAL             1,200", "102     TOTAL CARE            0"),
    (Role.heading, "        STORE 12 EAST", "        STORE UPRIGHT"),
  )
  examples = marked[2..4].list() + [Example { role: other_role, text: other }]
  expect verdict(text, examples).is_unrecognized()
}

// A kind of line that has no row, as it's marked and as it's printed later on.
table Other   | role: Role | first: Str                   | later: Str {
  banner      | :header    | "ACME STOCK LIST    PAGE 1"  | "ACME STOCK LIST   PAGE 12"
  date        | :header    | "01/31/27"                   | "02/28/27"
  month       | :header    | "JANUARY 2027"               | "MAY 2027"
  page_number | :footer    | "1"                          | "12"
  dashed      | :footer    | "- 1 -"                      | "- 12 -"
  store       | :heading   | "STORE 12 EAST"              | "STORE 7 WEST"
  total       | :total     | "TOTAL EAST           1,200" | "TOTAL WEST              90"
  count       | :total     | "STORE ITEMS             20" | "STORE ITEMS              7"
}

table Wrapped | text: Str {
  word        | "PLATED"
  figure      | "500"
  size        | "3/8"
  expiry      | "12 MAR"
  length      | "TOTAL LENGTH 12"
  pack        | "4 BAGS, TOTAL 48"
  advice      | "STORE UPRIGHT"
  reference   | "SEE PAGE 4"
}

type Indent = Int where 0 <= it <= 12

test "a wrap is a wrap or is unrecognized, whatever else is marked and wherever it's printed" (
  other_indent: Indent,
  wrap_indent: Indent,
  marked_wrap: Wrapped,
) {
  for other in Other.all {
    examples = [
      Example { role: other.role, text: indented(other_indent, other.first) },
      Example { role: :wrap, text: indented(wrap_indent, marked_wrap.text) },
    ]
    expect verdict(indented(other_indent, other.later), examples[..1]).role() == other.role
    for wrap in Wrapped.all {
      // Nothing tells a bare figure from a bare page number that starts or ends at the same place.
      shift = other_indent - wrap_indent
      if other == :page_number and wrap == :figure and shift is 0 | 2 { continue }

      expect verdict(indented(wrap_indent, wrap.text), examples).role() is none | some(:wrap)
    }
  }
}

test "a line is only a wrap if it starts where the marked wrap does" (phrases: List<Wrapped>) {
  text = indented(8, "PLATED" + phrases.map(phrase => " {phrase.text}").join(""))
  for other in Other.all {
    for indent in 0..40 {
      is_wrap =
        verdict(indented(indent, other.first), [Example { role: :wrap, text }]).role() == :wrap
      expect indent == 8 or not is_wrap
    }
  }
}

test "a wrap may have any of its example's phrases" {
  examples = [Example { role: :wrap, text: "   PLATED   BIN A   1,200" }]
  expect verdict(each("   ZINC", "            BIN B", "                        5"), examples).role()
    == :wrap
}

const second_line = Example { role: :second_line, text: "        ACME CORP  B-11       5" }

test "a line with a second line's shape is one, and other lines keep their roles" {
  examples = marked + [second_line]
  expect verdict("        NORTHERN   C-7      120", examples).role() == :second_line
  expect verdict("        NORTHERN   C-7", examples).role() == :second_line
  expect verdict("        AND SCREW", examples).role() == :wrap
  expect verdict("N-2     NUT                   5    12.00     60.00", examples).role() == :detail
  expect verdict("        VENDOR     BIN  REORDER", examples) == :unlike_any
}

test "a line with one phrase is only like a second line that has one" {
  text = each("        PLATED", "        ACME CORPS B-11 PACKS 5", "                   B-11")
  expect verdict(text, [second_line]) == :unlike_any
  one_phrase = Example { role: :second_line, text: "        ACME CORP" }
  expect verdict("        NORTHERN", [one_phrase]).role() == :second_line
}

test "a second line isn't dropped for a chance likeness to a page number" {
  examples = [
    Example { role: :footer, text: "           1" },
    Example { role: :second_line, text: "        ACME" },
  ]
  expect verdict("        500", examples).is_unrecognized()
}
