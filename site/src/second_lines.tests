// Reports whose items have a second line, as a clerk sees them.
import test_tabs { BrowserTab, css }
import ./helpers {
  cells, click_line, column_names, exported, findings, mark, open_pasted, rows, save_as,
  with_vendors,
}

with test_tabs

const vendor_columns = "Lines|Warehouse|Item|Description|Qty|Value|Vendor|Bin|Reorder|Last sold"

const vendor_rows: List<Text> = [
  "01 MAIN|A-100|HEX BOLT, ZINC PLATED|10|25.00|ACME CORP|B-11|5|01/11/27",
  "01 MAIN|A-200|WING NUT|4|8.00|NORTHERN BOLT AND SCREW|B-12|120|01/12/27",
  "01 MAIN|A-300|WASHER|1|1.00|ACME CORP|C-07|30|12/30/26",
]

// The report with more lines after the line of this number.
fn with_inserted(number: Int, more: Str) -> Text {
  lines = with_vendors.lines()
  "{lines[..number].join("\n")}\n{more}\n{lines[number..].join("\n")}"
}

// Marks the first line of each kind, wherever it has moved to.
fn open_vendors(report: Str = with_vendors) -> BrowserTab {
  tab = open_pasted(report)
  for key in ["1", "1", "1", "2", "4"] { tab.press(key) }

  for (text, role) in [("B-11", "second line"), ("TOTAL", "total"), ("PLATED", "wrap")] {
    mark(
      tab,
      1 + (report.lines().find_where(line => line.contains(text)) else panic("it's printed")),
      role,
    )
  }

  tab
}

test "the key 9 marks a second line, and lines of its shape follow" {
  set_time_limit(120s)
  tab = open_pasted(with_vendors)
  for i, role in ["header", "header", "header", "heading", "detail"] { mark(tab, i + 1, role) }

  click_line(tab, 7)
  tab.press("9")
  mark(tab, 13, "total")
  expect tab.texts(css(".line.role-second_line .line-number")) == ["7", "9", "12"]
  expect tab.texts(css(".line.unrecognized .line-number")) == ["6", "10"]
}

test "second lines have their own columns, in the table, the CSV and Copy" {
  set_time_limit(120s)
  tab = open_vendors()
  expect column_names(tab) == vendor_columns
  expect cells(tab) == vendor_rows and findings(tab).is_empty()
  expect tab.is_visible("The rows add up to 2 of 2 printed totals.")
  file = exported(tab)
  expect "Lines|{file[0]}" == vendor_columns

  // A spreadsheet would change a date, so it's protected like any such text.
  expect file[1..] == vendor_rows.map(row => row.replace("|01/", "|'01/").replace("|12/", "|'12/"))
}

test "a page may break before a second line, after it, or before its wrap" {
  set_time_limit(120s)
  banner = with_vendors.lines()[..3].join("\n").replace("PAGE 1", "PAGE 2")
  tab = open_vendors(with_inserted(each(6, 8, 9), "{banner}\nWAREHOUSE: 01 MAIN (CONTINUED)"))
  expect cells(tab) == vendor_rows and findings(tab).is_empty()
  expect tab.is_visible("1 record was rejoined across a page break.")
}

test "a second line that's printed twice has no row the second time" {
  set_time_limit(120s)
  tab = open_vendors(with_inserted(12, with_vendors.lines()[11]))
  expect cells(tab) == vendor_rows and findings(tab) == ["1 second line has no row", "Line 13"]
  tab.click("Line 13")
  expect tab.has_text(css(".story"), "is a second line with no row to join")
  tab.click("Download CSV")
  expect tab.is_visible("It leaves out 1 line that may hold data.") and tab.downloads().is_empty()
}

test "an edge of the second lines cuts only them, and a number that it cuts is flagged" {
  set_time_limit(120s)
  tab = open_vendors()
  click_line(tab, 10)
  while tab.attribute("Edge 2", "aria-valuenow") != "36" { tab.press_in("Edge 2", "right") }

  expect findings(tab) == ["An edge cuts through 1 number", "Line 9"]
  expect tab.texts(css(".line:has(.through-number) .line-number")) == ["9"]
  expect cells(tab) == vendor_rows.map(row => row.replace("B-12|120", "B-12 1|20"))
}

test "a second line's columns are named, left out and guessed again" {
  set_time_limit(120s)
  tab = open_vendors()
  tab.click("Columns")
  expect tab.texts(css("aside h3")) == ["Details", "Second lines", "Headings"]
  tab.type("Name of second line column 1", "Supplier")
  tab.press("enter")
  tab.type("Kind of second line column 2", "Left out")
  expect column_names(tab) == vendor_columns.replace("Vendor|Bin", "Supplier")
  expect cells(tab)[1] == vendor_rows[1].replace("|B-12", "")
  tab.click("Guess again for Second lines")
  expect column_names(tab) == vendor_columns
}

test "a new heading parts a detail from its second line" {
  set_time_limit(120s)
  tab = open_vendors(with_inserted(8, "WAREHOUSE: 02 EAST"))
  expect cells(tab) == [
    vendor_rows[0],
    "01 MAIN|A-200|WING NUT|4|8.00||||",
    vendor_rows[2].replace("01 MAIN", "02 EAST"),
  ]
  expect findings(tab) == [
    "1 second line has no row", "Line 10", "1 wrap has no row", "Line 11",
    "1 row has no second line", "Line 8",
  ]
}

test "a month with no second lines keeps their columns, and Download doesn't ask" {
  set_time_limit(120s)
  tab = open_vendors()
  save_as(tab, "Stock")
  next = open_pasted(
    with_vendors.lines()
      .filter(line => not line.contains("/") and not line.contains("SCREW"))
      .join("\n")
  )
  expect column_names(next) == vendor_columns
  expect cells(next) == vendor_rows.map(row => row.split_text("|")[..5].join("|") + "||||")
  expect findings(next) == ["3 rows have no second line", "Line 5", "Line 7", "Line 8"]
  next.click("Download CSV")
  expect next.downloads().size == 1
}

test "signs on second lines are joined to their figures, from Checks" {
  set_time_limit(120s)
  tab = open_vendors(with_vendors.replace("C-07        30", "C-07  -     30"))
  expect findings(tab) == ["Second line 3 has signs with no figures", "Line 12"]
  tab.click("Join to Reorder")
  expect findings(tab).is_empty() and column_names(tab) == vendor_columns
  expect cells(tab) == vendor_rows.map(row => row.replace("|30|", "|-30|"))
}

test "a total under two columns of numbers may agree with either" {
  set_time_limit(120s)
  (total, expected) =
    each(("155", List<Text>()), (" 16", ["Qty doesn't add up".text(), "Line 13"].list()))
  tab = open_vendors(with_vendors.replace(" 15 ", "{total} "))
  expect findings(tab) == expected
  expect tab.is_visible("The rows add up to 2 of 2 printed totals.") == expected.is_empty()
}
