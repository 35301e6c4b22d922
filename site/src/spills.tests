// Reports whose descriptions run up to their numbers, as a clerk sees them.
import test_tabs
import ./helpers { cells, download_asks, findings, next_month, open_with_marks, sums }

with test_tabs

test "the end of a description among the quantities is a problem until the edge is moved" {
  set_time_limit(120s)
  january = """
    A-100    HEX BOLT              10      25.00
    A-200    WING NUT               4       8.00
    """
  tab = next_month(open_with_marks(january, ["detail"]), """
    A-100    HEX BOLT              10      25.00
    A-300    CHAIN 8 MM, HOT-       6       9.00
    A-400    HEX BOLT M10 X 40              9.00
    """)
  expect findings(tab) == ["Text runs into Column 3 on 2 lines", "Line 2", "Line 3"]
  expect download_asks(tab)
  for _ in 0..4 { tab.press_in("Edge 2", "right") }

  expect cells(tab)[1..] == ["A-300|CHAIN 8 MM, HOT-|6|9.00", "A-400|HEX BOLT M10 X 40||9.00"]
  expect sums(tab)[0] == "16" and findings(tab).is_empty() and not download_asks(tab)
}

test "a description may end one space before a quantity in its usual place" {
  set_time_limit(120s)
  report = """
    A-100    HEX BOLT M10 X 40 1200      25.00
    A-200    WING NUT             4       8.00
    A-300    RIVET                6-      9.00-
    """
  marked = open_with_marks(report, ["detail"])
  tab = if each(true, false) { marked } else { next_month(marked, report) }
  expect cells(tab)
    == ["A-100|HEX BOLT M10 X 40|1,200|25.00", "A-200|WING NUT|4|8.00", "A-300|RIVET|-6|-9.00"]
  expect findings(tab).is_empty()
}
