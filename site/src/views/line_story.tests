import test_tabs
import ../helpers { open_with_marks, story }

with test_tabs

test "an unrecognized line says whether it's like two kinds of line, or like none" {
  set_time_limit(120s)
  report = """
    ACME SUPPLY CO
    RIVER ROAD DEPOT
    A-100    HEX BOLT              10      25.00
    ACME SUPPLY NORTH
             ?? MISFEED ??
    """
  tab = open_with_marks(report, ["header", "heading", "detail"])
  expect story(tab, 4) == "Line 4 could be a header or a heading. Say which with a button above."
  expect story(tab, 5)
    == "Line 5 is like no line that you've marked. Say what it is with a button above."
}
