// Reports whose headings move from month to month, as a clerk sees them.
import test_tabs { BrowserTab }
import ./helpers { cells, click_line, download_asks, findings, next_month, open_with_marks }

with test_tabs

// The second month's headings are longer, so they start further left.
fn open_centered() -> BrowserTab {
  january = """
                 WAREHOUSE: 01 MAIN
    A-100    HEX BOLT              10      25.00
    """
  next_month(open_with_marks(january, ["heading", "detail"]), """
              WAREHOUSE: 02 RIVER ROAD
    A-100    HEX BOLT              10      25.00
              WAREHOUSE: 03 RIVER ROAD
    A-200    WING NUT               4       8.00
    """)
}

const lost_numbers: List<Text> = [
  "2 headings lose text to a column that's left out",
  "Line 1",
  "Line 3",
]

fn warehouses(tab: BrowserTab) -> List<Text> { cells(tab).map(row => row.cut('|').0.text()) }

test "a heading's number that slides under its label's column is a problem until the edge is moved" {
  set_time_limit(120s)
  tab = open_centered()
  expect findings(tab) == lost_numbers and download_asks(tab)
  click_line(tab, 1)
  for _ in 0..2 { tab.press_in("Edge 1", "left") }

  expect warehouses(tab) == ["02 RIVER ROAD", "03 RIVER ROAD"]
  expect findings(tab).is_empty() and not download_asks(tab)
}

test "she can keep the column that has a heading's number, or choose to leave the number out" {
  set_time_limit(120s)
  (button, expected) =
    each(("Keep the column", "WAREHOUSE: 02"), ("Leave the text out", "RIVER ROAD"))
  tab = open_centered()
  tab.click(button)
  expect warehouses(tab)[0] == expected and findings(tab).is_empty()
  tab.click("Undo")
  expect findings(tab) == lost_numbers
}

test "a subheading that slides under its label's column is a problem until the column is kept" {
  set_time_limit(120s)
  january = """
    WAREHOUSE: 01 MAIN
                 CLASS: 10 BOLTS
    A-100    HEX BOLT              10      25.00
    """
  tab = next_month(open_with_marks(january, ["heading", "subheading", "detail"]), """
    WAREHOUSE: 01 MAIN
              CLASS: 20 WING NUTS
    A-200    WING NUT               4       8.00
    """)
  expect findings(tab) == ["1 subheading loses text to a column that's left out", "Line 2"]
  tab.click("Keep the column")
  expect findings(tab).is_empty()
  expect cells(tab) == ["01 MAIN|CLASS: 20|WING NUTS|A-200|WING NUT|4|8.00"]
}
