// Reports whose credits push an item out of line, as a clerk sees them.
import test_tabs
import ./helpers { cells, findings, mark, open_with_marks }

with test_tabs

test "an item with a credit is asked about, and never becomes a second line" {
  set_time_limit(120s)
  tab = open_with_marks(
    """
      HX-2307  FLAT WASHER                0.00         0.00
               NORTHERN BOLT                16
      HX-8619  O-RING                        4         8.00
      AB-3294  CABLE TIE                    3-        6.00-
      """,
    ["detail", "second line"],
  )
  expect cells(tab) == ["HX-2307|FLAT WASHER|0.00|0.00|NORTHERN BOLT|16", "HX-8619|O-RING|4|8.00||"]
  expect findings(tab) == ["1 line is unrecognized", "Line 4", "1 row has no second line", "Line 3"]
  mark(tab, 4, "detail")
  expect cells(tab)[1..] == ["HX-8619|O-RING|4|8.00||", "AB-3294|CABLE TIE|-3|-6.00||"]
  expect findings(tab) == ["2 rows have no second line", "Line 3", "Line 4"]
}
