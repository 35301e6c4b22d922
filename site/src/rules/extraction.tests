import ../samples/samples
import ./helpers { recipe_marking }
import ./printout { read_lines }
import ./role { Example, Role }
import ./row_facts

fn table_of(found: Extraction) -> List<Text> {
  found.rows.map(row => row.cells.map(cell => cell.text).join("|"))
}

test "January's report becomes a table" {
  found = extract(read_lines(samples.january), samples.marked_recipe())
  expect found.fields.map(field => field.name).join("|")
    == "Warehouse|Manager|Class|Item|Description|Unit|On hand|Unit cost|Value"
  rows = table_of(found)
  expect rows.size == 20 and found.assembly.loose.is_empty()
  expect rows[3]
    == "01 NORTH QUAY|R. OKAFOR|ROPE AND CHAIN|RC-0808|ANCHOR CHAIN 8 MM, HOT-DIPPED GALVANIZED|M|420|7.80|3,276.00"
  expect rows[19]
    == "07 FERRY ROAD|T. ABARA|ELECTRICAL|EL-0112|MASTHEAD LIGHT, LED|EA|27|58.90|1,590.30"
  expect found.rows.filter(row => row_facts.crosses_page(found, row)).map(row => row.lines)
    == [[20, 21, 22, 32]]
  expect row_facts.sum_of(found.rows, 8).grouped() == "41,038.80"
}

type Word = bolt | washer | page | depot | total
data Vendor { name: Word, wraps: List<Word>, reorder: u8 }
data Item { opens_depot: Bool, name: Word, wraps: List<Word>, quantity: i16, vendor: Vendor? }
type PageLength = Int where 1 <= it <= 7

// What else a page may end with, above its footer, or begin with, below its banner.
table Extra     | role: Role | text: Str {
  dashes        | :note      | "----------------------------"
  equals_signs  | :note      | "============================"
  page_total    | :total     | "** PAGE TOTAL            120"
  running_total | :total     | "** RUNNING TOTAL       4,500"
}

fn printed_extras(extras: [Extra]) -> Text { extras.map(extra => "{extra.text}\n").join("") }
fn banner(page: Int) -> Text { "ACME STOCK LIST            PAGE {page}" }
fn footer(page: Int) -> Text { "                - {page} -" }

fn detail(code: Int, name: Word, quantity: Int) -> Text {
  "A-{code.zero_pad(4)}  {name.name.pad_end(12)}{"{quantity}".pad_start(8)}"
}

fn second_line(name: Word, reorder: Int) -> Text {
  "        {name.name.pad_end(24)}{"{reorder}".pad_start(4)}"
}

fn wrapped(first: Text, wraps: [Word]) -> List<Text> {
  [first].list() + wraps.map(word => "        {word.name}")
}

fn spaced(first: Word, wraps: [Word]) -> Text {
  ([first].list() + wraps).map(word => word.name).join(" ")
}

// Prints the items as the old system would, and returns that with the rows that it should give.
fn print(
  items: [Item],
  page_length: PageLength,
  foot: [Extra],
  top: [Extra],
  has_second_lines: Bool,
) -> (Text, List<Text>) {
  var report = "{banner(1)}\nDEPOT: 1\n", rows = List<Text>()
  var depot = 1, printed = 0
  for code, item in items {
    if item.opens_depot {
      depot += 1
      report.add("DEPOT: {depot}\n")
    }

    var lines = wrapped(detail(code, item.name, item.quantity), item.wraps)
    var row = "{depot}|A-{code.zero_pad(4)}|{spaced(item.name, item.wraps)}|{item.quantity}"
    if has_second_lines and item.vendor is some(vendor) {
      lines.append(wrapped(second_line(vendor.name, vendor.reorder), vendor.wraps))
      row.add("|{spaced(vendor.name, vendor.wraps)}|{vendor.reorder}")
    } else if has_second_lines {
      row.add("||")
    }

    rows.push(row)
    for line in lines {
      report.add("{line}\n")
      printed += 1
      if printed % page_length == 0 {
        page = printed / page_length
        report.add("{printed_extras(foot)}\n{footer(page)}\n")
        report.add("\u{c}{banner(page + 1)}\nDEPOT: {depot} (CONT)\n{printed_extras(top)}")
      }
    }
  }

  (report, rows)
}

test "a report reads back as its items, wherever the pages break" (
  items: List<Item>,
  page_length: PageLength,
  foot: List<Extra>,
  top: List<Extra>,
  has_second_lines: Bool,
) {
  var marked = Recipe {
    examples: [
      Example { role: :header, text: banner(1) },
      Example { role: :footer, text: footer(1) },
      Example { role: :heading, text: "DEPOT: 1" },
      Example { role: :detail, text: detail(9999, :bolt, 5) },
      Example { role: :wrap, text: "        zinc" },
    ],
  }

  for extra in Extra.all { marked.mark(extra.text, extra.role) }

  marked.layouts[:detail] = Layout.with_edges([8, 20])
  if has_second_lines {
    marked.mark(second_line(:bolt, 5), :second_line)
    marked.layouts[:second_line] = Layout.with_edges([30])
  }

  (report, expected) = print(items, page_length, foot, top, has_second_lines)
  found = extract(read_lines(report), marked)
  expect table_of(found) == expected
  expect found.assembly.loose.is_empty()
}

test "any text with any marks gives rows of the same length" (marks: List<(Example, Bool)>) {
  lines = marks.map(((example, _)) => Line(example.text))
  roles = marks.map(((example, is_marked)) => if is_marked { some(example.role) } else { none })
  found = extract(lines, recipe_marking(lines, roles))
  expect found.rows.all(row => row.cells.size == found.fields.size)
}

test "a wrap's text is joined in every column that's kept" {
  lines = read_lines("A1 B1 C1 D1 E1 F1\nA2 B2 C2 D2 E2 F2\nPAGE 2\n      C3       F3 AND ON")
  var columns = Layout.with_edges([3, 6, 9, 12, 15])
  left_out = each(0..6)
  columns.set_kind(left_out, :left_out)
  marked = recipe_marking(lines, [:detail, :wrap, :header, :wrap], details: columns)
  var expected: List<Text> = ["A1 A2", "B1 B2", "C1 C2 C3", "D1 D2", "E1 E2", "F1 F2 F3 AND ON"]
  expected.remove(left_out)
  expect table_of(extract(lines, marked)) == [expected.join("|")]
}

type PageStyle = unnumbered | plain | padded | with_colon | with_no | of_pages
type PagePlace = first | middle | last | flush_right
type FirstPage = Int where 1 <= it <= 120

// `has_class` is only read where a depot opens.
data Page { opens_depot: Bool, has_class: Bool }

fn depot_heading(depot: Int, page: Int, style: PageStyle, place: PagePlace) -> Text {
  number = match style {
    :unnumbered => ""
    :plain => "PAGE {page}"
    :padded => "PAGE{"{page}".pad_start(5)}"
    :with_colon => "Page:{page}"
    :with_no => "PAGE NO. {page}"
    :of_pages => "PAGE {page} OF 500"
  }

  name = "DEPOT: {depot}".pad_end(14)
  match place {
    :first => number.pad_end(20) + name
    :middle => name + number.pad_end(20) + "MANAGER: AL"
    :last => name + number
    :flush_right => name + number.pad_start(20)
  }
}

// Prints pages whose only banner is a heading, and marks every line. Returns those with the depot,
// the class and the description that each row should have.
fn print_depots(
  pages: [Page],
  first: FirstPage,
  style: PageStyle,
  place: PagePlace,
) -> (List<Line>, Recipe, List<List<Text>>) {
  var printed = List<(Role, Text)>(), rows = List<List<Text>>(), depot = 0, class = ""
  for i, page in pages {
    is_new = page.opens_depot or i == 0
    if is_new {
      depot += 1
      class = if page.has_class { "C{depot}" } else { "" }
    }

    printed.push((:heading, depot_heading(depot, first + i, style, place)))
    if not is_new {
      printed.push((:wrap, "ZINC"))
      rows[i - 1][2].add(" ZINC")
    } else if page.has_class {
      printed.push((:subheading, " CLASS: {class}"))
    }

    printed.push((:detail, "BOLT"))
    rows.push(["{depot}", class, "BOLT"])
  }

  lines = printed.map(((_, text)) => Line(text))
  marked = recipe_marking(lines, printed.map(((role, _)) => some(role)))
  (lines, marked, rows)
}

// A column that the table lacks is read as empty.
fn columns_named(found: Extraction, names: [Text]) -> List<List<Text>> {
  places = names.map(name => found.fields.find_where(field => field.name == name))
  found.rows.map(row => places.map(place => place.map(at => copy row.cells[at].text) else ""))
}

test "a page number on a heading changes nothing in the table" (
  pages: List<Page>,
  first: FirstPage,
  style: PageStyle,
  place: PagePlace,
) {
  (lines, marked, expected) = print_depots(pages, first, style, place)
  expect columns_named(extract(lines, marked), ["Depot", "Class", "Column 1"]) == expected
}

test "a subheading ends at a new heading whose columns are all left out" {
  var marked = samples.marked_recipe(), columns = Layout()
  columns.set_kind(0, :left_out)
  marked.layouts[:heading] = columns
  found = extract(read_lines(samples.january.replace(" CLASS: PAINT", "")), marked)
  expect columns_named(found, ["Class", "Item"])[9..11]
    == [["ROPE AND CHAIN", "RX-2210"], ["", "PA-2500"]]
  expect found.assembly.loose.is_empty()
}

test "leaving out the heading changes no other column" (
  pages: List<Page>,
  first: FirstPage,
  style: PageStyle,
  place: PagePlace,
  edges: List<u8>,
) {
  (lines, recipe, expected) = print_depots(pages, first, style, place)
  var marked = recipe, columns = Layout.with_edges(edges.map(edge => Int(edge)))
  for column in 0..columns.columns.size { columns.set_kind(column, :left_out) }

  marked.layouts[:heading] = columns
  expect columns_named(extract(lines, marked), ["Class", "Column 1"])
    == expected.map(row => row[1..].list())
}

test "a footer that isn't marked yet isn't joined to a row" {
  lines = read_lines(samples.january)
  var marked = samples.marked_recipe()
  marked.unmark(lines[24].text)
  marked.mark(lines[21].text, :wrap)
  found = extract(lines, marked)
  expect found.rows[9].cells[4].text.ends_with("RATED")
  expect found.verdicts[24].is_unrecognized()
}
