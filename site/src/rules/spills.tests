import ./helpers { columns_at, extract_details, read_with, saved_from }
import ./problems

table Ending | text: Str {
  word       | "ZINC"
  hyphen     | "HOT-"
  dash       | "ZINC -"
  size       | "X 40"
  digit      | "X 4"
  code       | "M10"
  credit     | "GRADE CR"
  bracket    | "(40)"
  decimal    | "X 2.5"
}

// Its units are always in the same place.
table Quantity | text: Str | amount: Str {
  blank        | ""        | ""
  small        | "   6"    | "6"
  large        | "1200"    | "1200"
  credit       | "   6-"   | "-6"
  fraction     | "   6.25" | "6.25"
}

// A description of up to this length ends a space before the largest quantity.
const longest = 21

fn item(code: Str, description: Str, quantity: Quantity, last: Str = "9.00") -> Text {
  code.pad_end(9) + description.pad_end(longest + 1) + quantity.text.pad_end(10) + last
}

fn vendor(name: Str, quantity: Quantity) -> Text {
  item("    V1", name, quantity, last: "B-11   C-7")
}

type Place = detail | second_line | wrap

test "a quantity is right or its line is listed, however long the text before it grows" (
  ending: Ending,
  quantity: Quantity,
  place: Place,
) {
  first = item("A-100", "HEX BOLT", :small)
  saved = saved_from([
    (:detail, first),
    (:wrap, "         PLATED"),
    (:second_line, vendor("ACME CO", :small)),
  ])
  for length in ending.text.size + 2..=longest {
    text = "B".repeat(length - ending.text.size - 1) + " " + ending.text
    (found, listed) = read_with(saved, match place {
      :detail => [item("A-200", text, quantity)]
      :wrap => [item("A-200", "NUT", quantity), "         {text}"]
      :second_line => [first, vendor(text, quantity)]
    })

    cells = found.rows[0].cells[if place == :second_line { 5 } else { 1 }..]
    is_right = cells[0].text.trim_prefix("NUT ") == text
      and (cells[1].amount?.plain() else cells[1].text) == quantity.amount
    expect listed.is_empty() == is_right
  }
}

// The lines that have a problem, in a report whose every line is marked as a detail. The second
// column is one of numbers, and starts at position 5.
fn listed_in(report: [Text]) -> List<Int> {
  lines = report.map(text => Line(text))
  found = extract_details(lines, columns_at([5], [1]))
  problems.find(lines, found, []).flat_map(problem => problem.lines)
}

test "a figure that follows its text closely is no problem, however its column lines up" {
  expect listed_in(
    each(
      ["NUT     12", "BOLT 1,200"],
      ["NUT     12", "BOLT 1200-"],
      ["NUT     12", "SCREW1,200"],
      ["NUT   1.50", "BOLT 12.5"],
      ["NUT  $   4", "BOLT $ 120"],
      ["NUT      4", "BOLT $ 120"],
      ["NUT  -   4", "BOLT -  12"],
      ["NUT  4", "PIN  1200", "BOLT 12"],
      ["BOLT 12", "RING 7"],
    )
  ).is_empty()
}

test "marking a line doesn't excuse the text that runs over its edge" {
  expect listed_in(["NUT     12", each("BOLT 40", "BOLT -  12", "BOLTS-1200")]) == [1]
}
