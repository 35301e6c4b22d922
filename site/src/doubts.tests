// Reports that could be misread. The page has to read them rightly, or say that it isn't sure.
import test_tabs
import ./helpers { cells, findings, mark, open_pasted, sums }

with test_tabs

test "BROUGHT FORWARD is asked about, and never becomes a row" {
  set_time_limit(120s)
  tab = open_pasted("""
    STOCK LIST                            PAGE 1
    A-100    HEX BOLT              10      25.00
    A-200    WING NUT               4       8.00
             CARRIED FORWARD       14      33.00
    STOCK LIST                            PAGE 2
             BROUGHT FORWARD       14      33.00
    A-300    WASHER                 1       1.00
             GRAND TOTAL           15      34.00
    """)
  for (line, role) in [(1, "header"), (2, "detail"), (4, "total"), (8, "total")] {
    mark(tab, line, role)
  }

  items: List<Text> = ["A-100|HEX BOLT|10|25.00", "A-200|WING NUT|4|8.00", "A-300|WASHER|1|1.00"]
  expect cells(tab) == items and sums(tab) == ["15", "34.00"]
  expect findings(tab) == ["1 line is unrecognized", "Line 6"]
  mark(tab, 6, "total")
  expect cells(tab) == items and findings(tab).is_empty()
}

test "an item with blank figures is asked about, and never becomes a heading" {
  set_time_limit(120s)
  (heading, first, second, third) = each(
    ("HARDWARE STORE", "A-100", "A-200", "A-300"),
    ("01 MAIN WAREHOUSE", "1001", "1002", "1003"),
  )
  tab = open_pasted("""
    {heading}
    {first.pad_end(9)}HEX BOLT              10      25.00
    {second.pad_end(9)}WASHER
    {third.pad_end(9)}RIVET                  1       1.00
    """)
  mark(tab, 1, "heading")
  mark(tab, 2, "detail")
  expect cells(tab) == ["{heading}|{first}|HEX BOLT|10|25.00", "{heading}|{third}|RIVET|1|1.00"]
  expect findings(tab) == ["1 line is unrecognized", "Line 3"]
  mark(tab, 3, "detail")
  expect cells(tab).size == 3 and cells(tab)[1] == "{heading}|{second}|WASHER||"
  expect findings(tab).is_empty()
}
