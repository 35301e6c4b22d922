// A saved recipe's edges stay where they were, however next month's text moves. Whatever that makes
// wrong in the table is listed, and nothing else is.
import json
import ./extraction { Extraction, extract }
import ./layout { Layout }
import ./printout { Line }
import ./problems
import ./recipe { Recipe }
import ./role { Role }

// Marks every line, and saves the recipe.
fn saved_from(report: [(Role, Text)]) -> Recipe {
  lines = report.map(((_, text)) => Line(text))
  var marked = Recipe {}
  for i, (role, _) in report { marked.mark(lines[i].text, role) }

  json.decode<Recipe>(json.encode(marked.pinned(extract(lines, marked).layouts)))
}

// Returns the table, and the lines that have any problem.
fn read_with(saved: Recipe, report: [Text]) -> (Extraction, List<Int>) {
  lines = report.map(text => Line(text))
  found = extract(lines, saved)
  (found, problems.find(lines, found, []).flat_map(problem => problem.lines))
}

table Ending | text: Str {
  word       | "ZINC"
  hyphen     | "HOT-"
  dash       | "ZINC -"
  size       | "X 40"
  digit      | "X 4"
  code       | "M10"
  credit     | "GRADE CR"
  bracket    | "(40)"
  decimal    | "X 2.5"
}

// Its units are always in the same place.
table Quantity | text: Str | amount: Str {
  blank        | ""        | ""
  small        | "   6"    | "6"
  large        | "1200"    | "1200"
  credit       | "   6-"   | "-6"
  fraction     | "   6.25" | "6.25"
}

// A description of up to this length ends a space before the largest quantity.
const longest = 21

fn item(code: Str, description: Str, quantity: Quantity, last: Str = "9.00") -> Text {
  code.pad_end(9) + description.pad_end(longest + 1) + quantity.text.pad_end(10) + last
}

fn vendor(name: Str, quantity: Quantity) -> Text {
  item("    V1", name, quantity, last: "B-11   C-7")
}

type Place = detail | second_line | wrap

test "a quantity is right or its line is listed, however long the text before it grows" (
  ending: Ending,
  quantity: Quantity,
  place: Place,
) {
  first = item("A-100", "HEX BOLT", :small)
  saved = saved_from([
    (:detail, first),
    (:wrap, "         PLATED"),
    (:second_line, vendor("ACME CO", :small)),
  ])
  for length in ending.text.size + 2..=longest {
    text = "B".repeat(length - ending.text.size - 1) + " " + ending.text
    (found, listed) = read_with(saved, match place {
      :detail => [item("A-200", text, quantity)]
      :wrap => [item("A-200", "NUT", quantity), "         {text}"]
      :second_line => [first, vendor(text, quantity)]
    })

    cells = found.rows[0].cells[if place == :second_line { 5 } else { 1 }..]
    is_right = cells[0].text.trim_prefix("NUT ") == text
      and (cells[1].amount?.plain() else cells[1].text) == quantity.amount
    expect listed.is_empty() == is_right
  }
}

// The lines that have a problem, in a report whose every line is marked as a detail. The second
// column is one of numbers, and starts at position 5.
fn listed_in(report: [Text]) -> List<Int> {
  var saved = Recipe {}, columns = Layout.with_edges([5])
  for text in report { saved.mark(text, :detail) }

  columns.set_kind(1, :number)
  saved.layouts[:detail] = columns
  read_with(saved, report).1
}

test "a figure that follows its text closely is no problem, however its column lines up" {
  expect listed_in(
    each(
      ["NUT     12", "BOLT 1,200"],
      ["NUT     12", "BOLT 1200-"],
      ["NUT     12", "SCREW1,200"],
      ["NUT   1.50", "BOLT 12.5"],
      ["NUT  $   4", "BOLT $ 120"],
      ["NUT      4", "BOLT $ 120"],
      ["NUT  -   4", "BOLT -  12"],
      ["NUT  4", "PIN  1200", "BOLT 12"],
      ["BOLT 12", "RING 7"],
    )
  ).is_empty()
}

test "marking a line doesn't excuse the text that runs over its edge" {
  expect listed_in(["NUT     12", each("BOLT 40", "BOLT -  12", "BOLTS-1200")]) == [1]
}

// What a heading says besides its labels and its page number.
table Name | text: Str {
  short    | "01 MAIN"
  numbered | "02 RIVER ROAD"
  long     | "1204 OLD FERRY ROAD AND YARD"
  longest  | "7 NORTH QUAY, SHEDS A TO F AND THE DOCK"
}

type Label = colon | word | starred
type Tail = nothing | page | later_page | manager
type Shift = Int where -4 <= it <= 4

// The tail keeps its place on the line, unless the name pushes it on.
fn heading(label: Label, name: Name, tail: Tail, shift: Shift = 0) -> Text {
  start = match label {
    :colon => "WAREHOUSE:"
    :word => "WAREHOUSE"
    :starred => "** COST CENTER:"
  }

  end = match tail {
    :nothing => ""
    :page | :later_page => "PAGE 2"
    :manager => "MANAGER: AL"
  }

  " ".repeat(4 + shift) + "{start} {name.text} ".pad_end(40) + end
}

fn squeezed(text: Str) -> Text { text.replace(" ", "") }

test "a heading's text reaches the table or is listed, wherever next month prints it" (
  label: Label,
  name: Name,
  tail: Tail,
  shift: Shift,
  is_continued: Bool,
) {
  detail = item("A-100", "HEX BOLT", :small)

  // A page number may be printed only on the later headings, which she doesn't mark.
  january = [
    heading(label, :short, if tail == :later_page { :nothing } else { tail }),
    detail,
    heading(label, :short, tail),
  ].map(text => Line(text))
  var marked = Recipe {}
  marked.mark(january[0].text, :heading)
  marked.mark(january[1].text, :detail)
  saved = json.decode<Recipe>(json.encode(marked.pinned(extract(january, marked).layouts)))
  printed = heading(label, name, tail, shift: shift)
    + if is_continued { "  (CONTINUED)" } else { "" }
  (found, listed) = read_with(saved, [printed, detail])
  in_table = squeezed(found.rows[0].cells.map(cell => cell.text).join(""))
  is_whole =
    in_table.contains(squeezed(name.text)) and (tail != :manager or in_table.contains("ALA-100"))
  expect is_whole or listed.has(0)
  if shift == 0 and name is :short | :numbered { expect listed.is_empty() }
}
