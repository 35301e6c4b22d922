// Reports that could be misread. The page has to read them rightly, or say that it isn't sure.
import test_tabs { BrowserTab }
import ./helpers {
  cells, click_line, findings, mark, next_month, open_pasted, open_with_marks, sums,
}

with test_tabs

test "BROUGHT FORWARD is asked about, and never becomes a row" {
  set_time_limit(120s)
  tab = open_pasted("""
    STOCK LIST                            PAGE 1
    A-100    HEX BOLT              10      25.00
    A-200    WING NUT               4       8.00
             CARRIED FORWARD       14      33.00
    STOCK LIST                            PAGE 2
             BROUGHT FORWARD       14      33.00
    A-300    WASHER                 1       1.00
             GRAND TOTAL           15      34.00
    """)
  for (line, role) in [(1, "header"), (2, "detail"), (4, "total"), (8, "total")] {
    mark(tab, line, role)
  }

  items: List<Text> = ["A-100|HEX BOLT|10|25.00", "A-200|WING NUT|4|8.00", "A-300|WASHER|1|1.00"]
  expect cells(tab) == items and sums(tab) == ["15", "34.00"]
  expect findings(tab) == ["1 line is unrecognized", "Line 6"]
  mark(tab, 6, "total")
  expect cells(tab) == items and findings(tab).is_empty()
}

test "an item with blank figures is asked about, and never becomes a heading" {
  set_time_limit(120s)
  (heading, first, second, third) = each(
    ("HARDWARE STORE", "A-100", "A-200", "A-300"),
    ("01 MAIN WAREHOUSE", "1001", "1002", "1003"),
  )
  tab = open_pasted("""
    {heading}
    {first.pad_end(9)}HEX BOLT              10      25.00
    {second.pad_end(9)}WASHER
    {third.pad_end(9)}RIVET                  1       1.00
    """)
  mark(tab, 1, "heading")
  mark(tab, 2, "detail")
  expect cells(tab) == ["{heading}|{first}|HEX BOLT|10|25.00", "{heading}|{third}|RIVET|1|1.00"]
  expect findings(tab) == ["1 line is unrecognized", "Line 3"]
  mark(tab, 3, "detail")
  expect cells(tab).size == 3 and cells(tab)[1] == "{heading}|{second}|WASHER||"
  expect findings(tab).is_empty()
}

test "a heading that shares words with the banner is asked about, and never dropped" {
  set_time_limit(120s)
  report = """
    ACME SUPPLY CO
    RIVER ROAD DEPOT
    A-100    HEX BOLT              10      25.00
    ACME SUPPLY NORTH
    A-200    WING NUT               4       8.00
    """
  tab = if each(true, false) {
    open_with_marks(report, ["header", "heading", "detail"])
  } else {
    next_month(
      open_with_marks(report.lines()[..3].join("\n"), ["header", "heading", "detail"]),
      report,
    )
  }

  expect findings(tab) == ["1 line is unrecognized", "Line 4"]
  mark(tab, 4, "heading")
  expect cells(tab)[1] == "ACME SUPPLY NORTH|A-200|WING NUT|4|8.00" and findings(tab).is_empty()
}

test "a banner whose month and page number change is still a banner" {
  set_time_limit(120s)
  january = """
    ACME SUPPLY CO   STOCK FOR JANUARY    PAGE 1
    RIVER ROAD DEPOT
    A-100    HEX BOLT              10      25.00
    """
  tab = next_month(open_with_marks(january, ["header", "heading", "detail"]), """
    ACME SUPPLY CO   STOCK FOR FEBRUARY   PAGE 1
    RIVER ROAD DEPOT
    A-100    HEX BOLT              10      25.00
    ACME SUPPLY CO   STOCK FOR FEBRUARY   PAGE 2
    A-200    WING NUT               4       8.00
    """)
  expect cells(tab)
    == ["RIVER ROAD DEPOT|A-100|HEX BOLT|10|25.00", "RIVER ROAD DEPOT|A-200|WING NUT|4|8.00"]
  expect findings(tab).is_empty()
}

test "an item with a credit is asked about, and never becomes a second line" {
  set_time_limit(120s)
  tab = open_with_marks(
    """
      HX-2307  FLAT WASHER                0.00         0.00
               NORTHERN BOLT                16
      HX-8619  O-RING                        4         8.00
      AB-3294  CABLE TIE                    3-        6.00-
      """,
    ["detail", "second line"],
  )
  expect cells(tab) == ["HX-2307|FLAT WASHER|0.00|0.00|NORTHERN BOLT|16", "HX-8619|O-RING|4|8.00||"]
  expect findings(tab) == ["1 line is unrecognized", "Line 4", "1 row has no second line", "Line 3"]
  mark(tab, 4, "detail")
  expect cells(tab)[1..] == ["HX-8619|O-RING|4|8.00||", "AB-3294|CABLE TIE|-3|-6.00||"]
  expect findings(tab) == ["2 rows have no second line", "Line 3", "Line 4"]
}

// Presses Download, and returns whether it asked first.
fn download_asks(tab: BrowserTab) -> Bool {
  tab.click("Download CSV")
  asks = tab.downloads().is_empty()
  if asks { tab.click("Cancel") }

  asks
}

test "the end of a description among the quantities is a problem until the edge is moved" {
  set_time_limit(120s)
  january = """
    A-100    HEX BOLT              10      25.00
    A-200    WING NUT               4       8.00
    """
  tab = next_month(open_with_marks(january, ["detail"]), """
    A-100    HEX BOLT              10      25.00
    A-300    CHAIN 8 MM, HOT-       6       9.00
    A-400    HEX BOLT M10 X 40              9.00
    """)
  expect findings(tab) == ["Text runs into Column 3 on 2 lines", "Line 2", "Line 3"]
  expect download_asks(tab)
  for _ in 0..4 { tab.press_in("Edge 2", "right") }

  expect cells(tab)[1..] == ["A-300|CHAIN 8 MM, HOT-|6|9.00", "A-400|HEX BOLT M10 X 40||9.00"]
  expect sums(tab)[0] == "16" and findings(tab).is_empty() and not download_asks(tab)
}

test "a description may end one space before a quantity in its usual place" {
  set_time_limit(120s)
  report = """
    A-100    HEX BOLT M10 X 40 1200      25.00
    A-200    WING NUT             4       8.00
    A-300    RIVET                6-      9.00-
    """
  marked = open_with_marks(report, ["detail"])
  tab = if each(true, false) { marked } else { next_month(marked, report) }
  expect cells(tab)
    == ["A-100|HEX BOLT M10 X 40|1,200|25.00", "A-200|WING NUT|4|8.00", "A-300|RIVET|-6|-9.00"]
  expect findings(tab).is_empty()
}

// The second month's headings are longer, so they start further left.
fn open_centered() -> BrowserTab {
  january = """
                 WAREHOUSE: 01 MAIN
    A-100    HEX BOLT              10      25.00
    """
  next_month(open_with_marks(january, ["heading", "detail"]), """
              WAREHOUSE: 02 RIVER ROAD
    A-100    HEX BOLT              10      25.00
              WAREHOUSE: 03 RIVER ROAD
    A-200    WING NUT               4       8.00
    """)
}

const lost_numbers: List<Text> = [
  "2 headings lose text to a column that's left out",
  "Line 1",
  "Line 3",
]

fn warehouses(tab: BrowserTab) -> List<Text> { cells(tab).map(row => row.cut('|').0.text()) }

test "a heading's number that slides under its label's column is a problem until the edge is moved" {
  set_time_limit(120s)
  tab = open_centered()
  expect findings(tab) == lost_numbers and download_asks(tab)
  click_line(tab, 1)
  for _ in 0..2 { tab.press_in("Edge 1", "left") }

  expect warehouses(tab) == ["02 RIVER ROAD", "03 RIVER ROAD"]
  expect findings(tab).is_empty() and not download_asks(tab)
}

test "she can keep the column that has a heading's number, or choose to leave the number out" {
  set_time_limit(120s)
  (button, expected) =
    each(("Keep the column", "WAREHOUSE: 02"), ("Leave the text out", "RIVER ROAD"))
  tab = open_centered()
  tab.click(button)
  expect warehouses(tab)[0] == expected and findings(tab).is_empty()
  tab.click("Undo")
  expect findings(tab) == lost_numbers
}

test "a subheading that slides under its label's column is a problem until the column is kept" {
  set_time_limit(120s)
  january = """
    WAREHOUSE: 01 MAIN
                 CLASS: 10 BOLTS
    A-100    HEX BOLT              10      25.00
    """
  tab = next_month(open_with_marks(january, ["heading", "subheading", "detail"]), """
    WAREHOUSE: 01 MAIN
              CLASS: 20 WING NUTS
    A-200    WING NUT               4       8.00
    """)
  expect findings(tab) == ["1 subheading loses text to a column that's left out", "Line 2"]
  tab.click("Keep the column")
  expect findings(tab).is_empty()
  expect cells(tab) == ["01 MAIN|CLASS: 20|WING NUTS|A-200|WING NUT|4|8.00"]
}
