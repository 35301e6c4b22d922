// Reports whose data shares words with their banner, as a clerk sees them.
import test_tabs
import ./helpers { cells, findings, mark, next_month, open_with_marks }

with test_tabs

test "a heading that shares words with the banner is asked about, and never dropped" {
  set_time_limit(120s)
  report = """
    ACME SUPPLY CO
    RIVER ROAD DEPOT
    A-100    HEX BOLT              10      25.00
    ACME SUPPLY NORTH
    A-200    WING NUT               4       8.00
    """
  tab = if each(true, false) {
    open_with_marks(report, ["header", "heading", "detail"])
  } else {
    next_month(
      open_with_marks(report.lines()[..3].join("\n"), ["header", "heading", "detail"]),
      report,
    )
  }

  expect findings(tab) == ["1 line is unrecognized", "Line 4"]
  mark(tab, 4, "heading")
  expect cells(tab)[1] == "ACME SUPPLY NORTH|A-200|WING NUT|4|8.00" and findings(tab).is_empty()
}

test "a banner whose month and page number change is still a banner" {
  set_time_limit(120s)
  january = """
    ACME SUPPLY CO   STOCK FOR JANUARY    PAGE 1
    RIVER ROAD DEPOT
    A-100    HEX BOLT              10      25.00
    """
  tab = next_month(open_with_marks(january, ["header", "heading", "detail"]), """
    ACME SUPPLY CO   STOCK FOR FEBRUARY   PAGE 1
    RIVER ROAD DEPOT
    A-100    HEX BOLT              10      25.00
    ACME SUPPLY CO   STOCK FOR FEBRUARY   PAGE 2
    A-200    WING NUT               4       8.00
    """)
  expect cells(tab)
    == ["RIVER ROAD DEPOT|A-100|HEX BOLT|10|25.00", "RIVER ROAD DEPOT|A-200|WING NUT|4|8.00"]
  expect findings(tab).is_empty()
}
