// Reports that carry a total over to the next page, as a clerk sees them.
import test_tabs
import ./helpers { cells, findings, mark, open_pasted, sums }

with test_tabs

test "BROUGHT FORWARD is asked about, and never becomes a row" {
  set_time_limit(120s)
  tab = open_pasted("""
    STOCK LIST                            PAGE 1
    A-100    HEX BOLT              10      25.00
    A-200    WING NUT               4       8.00
             CARRIED FORWARD       14      33.00
    STOCK LIST                            PAGE 2
             BROUGHT FORWARD       14      33.00
    A-300    WASHER                 1       1.00
             GRAND TOTAL           15      34.00
    """)
  for (line, role) in [(1, "header"), (2, "detail"), (4, "total"), (8, "total")] {
    mark(tab, line, role)
  }

  items: List<Text> = ["A-100|HEX BOLT|10|25.00", "A-200|WING NUT|4|8.00", "A-300|WASHER|1|1.00"]
  expect cells(tab) == items and sums(tab) == ["15", "34.00"]
  expect findings(tab) == ["1 line is unrecognized", "Line 6"]
  mark(tab, 6, "total")
  expect cells(tab) == items and findings(tab).is_empty()
}
