import ./printout { read_lines }

fn described(found: Layout) -> List<Text> {
  found.columns.map(column => "{column.start} {column.kind.name} {column.name}".trim().text())
}

test "columns are found in the gaps, and named from the titles above them" {
  lines = read_lines("""
    STOCK LIST   31/01/27   PAGE 1
                         QTY     UNIT
    ITEM   DESCRIPTION   ON HAND COST
    00417  HEX BOLT        1,200 0.25
    00522  HEX NUT             5 1.50-
    """)
  expect described(detail_layout(lines[3..], [], lines[..3]))
    == ["0 text Item", "7 text Description", "19 number Qty on hand", "29 number Unit cost"]
}

test "a proposed edge never has print on both sides" (rows: List<List<Bool>>) {
  lines = rows.map(row => Line(row.map(is_inked => if is_inked { "7" } else { " " }).join("")))
  for edge in detail_layout(lines, [], []).edges() {
    expect lines.all(line => line.at(edge - 1) == ' ' or line.at(edge) == ' ')
  }
}

test "a heading's labels name its columns, and are left out with its page number" {
  lines = read_lines(" DEPOT 01  NORTH   MANAGER: AL   PAGE 1\n DEPOT 02  SOUTH")
  expect described(heading_layout(lines))
    == ["0 left_out", "6 text Depot", "19 left_out", "27 text Manager", "33 left_out Page"]
}

test "nothing is left out if the headings' labels differ" {
  expect described(heading_layout(read_lines("DEPOT: NORTH\nYARD: 7"))) == ["0 text"]
}

test "a page number isn't left out if another heading's name is under it" {
  expect described(heading_layout(read_lines("NORTH  PAGE 1\nSOUTH DOCK"))) == ["0 text"]
}

test "a dash between a code and its name isn't taken for the code's sign" {
  lines = read_lines("1001 - BOLT\n1002 - NUT\n1003")
  expect described(detail_layout(lines, [], [])) == ["0 text", "5 text"]
}

test "a page number is found after hundreds of phrases" {
  expect described(heading_layout([Line("A  ".repeat(331) + "PAGE 1")]))
    == ["0 text", "993 left_out Page"]
}

const upper_titles = "ITEM   NAME      QTY   VALUE"
const lower_titles = "       VENDOR    BIN   ORDER"
const report_name = "ACME   STOCK LIST"

fn names_under(
  banner: [Str],
  second_lines: List<Line> = [Line("       ACME      B-1       5")],
) -> Text {
  details: List<Line> = [Line("A-1    BOLT       10   25.00")]
  (first, second) =
    two_line_layouts((details, []), (second_lines, []), banner.map(text => Line(text)))
  [first, second].map(found => found.columns.map(column => column.name).join(",")).join(" / ")
}

test "the upper line of titles names the details, and the lower the second lines" {
  top = each("", report_name, "ACME   STOCK     RUN   TODAY", "STOCK LIST   PAGE 1")
  bottom = each("", "----------------------------", "ALL IN DOLLARS")
  expect names_under([top, upper_titles, lower_titles, bottom])
    == "Item,Name,Qty,Value / Vendor,Bin,Order"
  expect names_under([top, upper_titles, each("", "------ ----"), lower_titles, bottom])
    == "Item,Name,Qty,Value / Vendor,Bin,Order"
}

test "two lines of titles are told apart when one lacks a title, or the other reaches as far" {
  expect names_under(["ITEM   NAME            VALUE", "FROM   VENDOR    BIN   ORDER"])
    == "Item,Name,,Value / From vendor,Bin,Order"
  expect names_under([upper_titles, "       VENDOR    BIN"]) == "Item,Name,Qty,Value / Vendor,Bin,"
  expect names_under([upper_titles, lower_titles], second_lines: [])
    == "Item,Name,Qty,Value / Vendor bin order"
}

test "one line of titles names only the details" {
  expect names_under([each(report_name, "ACME   STOCK     LIST"), "", upper_titles])
    == "Item,Name,Qty,Value / ,,"
  expect names_under([]) == ",,, / ,,"
}
