// Reports whose items may leave their figures blank, as a clerk sees them.
import test_tabs
import ./helpers { cells, findings, mark, open_pasted }

with test_tabs

test "an item with blank figures is asked about, and never becomes a heading" {
  set_time_limit(120s)
  (heading, first, second, third) = each(
    ("HARDWARE STORE", "A-100", "A-200", "A-300"),
    ("01 MAIN WAREHOUSE", "1001", "1002", "1003"),
  )
  tab = open_pasted("""
    {heading}
    {first.pad_end(9)}HEX BOLT              10      25.00
    {second.pad_end(9)}WASHER
    {third.pad_end(9)}RIVET                  1       1.00
    """)
  mark(tab, 1, "heading")
  mark(tab, 2, "detail")
  expect cells(tab) == ["{heading}|{first}|HEX BOLT|10|25.00", "{heading}|{third}|RIVET|1|1.00"]
  expect findings(tab) == ["1 line is unrecognized", "Line 3"]
  mark(tab, 3, "detail")
  expect cells(tab).size == 3 and cells(tab)[1] == "{heading}|{second}|WASHER||"
  expect findings(tab).is_empty()
}
