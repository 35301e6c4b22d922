import test_tabs { css, role }
import ../helpers {
  click_line, column_names, exported, open_marked, open_with_marks, rows, selected_line,
}

with test_tabs

test "a record that's broken by a banner is one row, under its heading" {
  tab = open_marked()
  expect column_names(tab) == "Lines|Depot|Column 1|Column 2|Column 3"
  expect rows(tab)
    == ["3|NORTH|A-1|BOLT|1,200", "4, 7|NORTH|A-2|WING NUT, BRASS|-5", "9|SOUTH|B-7|HINGE|40"]
  expect tab.is_visible("3 rows") and tab.texts(css(".sums dd")) == ["1,235"]
}

test "numbers sort by value, and rows can be searched" {
  tab = open_marked()
  tab.click(css("th button", text: "Column 3"))
  expect tab.texts(css(".source")) == ["4, 7", "9", "3"]
  tab.click(css("th button", text: "Column 3"))
  expect tab.texts(css(".source")) == ["3", "9", "4, 7"]
  tab.click(css("th button", text: "Column 3"))
  expect tab.texts(css(".source")) == ["3", "4, 7", "9"]
  tab.type("Search the rows", "brass")
  test_tabs.wait(1s)
  expect tab.texts(css(".source")) == ["4, 7"]
}

test "text sorts whatever its capitals, an empty cell sorts as zero, and the CSV isn't sorted" {
  set_time_limit(120s)
  report = """
    A-100    Washer          2
    A-200    bolt           1-
    A-300    RIVET
    A-400    Anchor         10
    """
  tab = open_with_marks(report, List.filled(4, "detail"))
  tab.click(css("th button", text: "Column 2"))
  expect rows(tab) == ["4|A-400|Anchor|10", "2|A-200|bolt|-1", "3|A-300|RIVET|", "1|A-100|Washer|2"]
  tab.click(css("th button", text: "Column 3"))
  expect rows(tab) == ["2|A-200|bolt|-1", "3|A-300|RIVET|", "1|A-100|Washer|2", "4|A-400|Anchor|10"]
  expect exported(tab)[1..]
    == ["A-100|Washer|2", "A-200|bolt|-1", "A-300|RIVET|", "A-400|Anchor|10"]
}

test "a row leads to its lines, and a line to its row" {
  tab = open_marked()
  tab.click("Show line 9")
  expect selected_line(tab) == "9"
  click_line(tab, 7)
  expect tab.texts(css("tr[aria-current=true] .source")) == ["4, 7"]
  expect tab.texts(css(".line.chosen .line-number")) == ["4", "7"]
}

test "only a cell that should be a number and isn't is marked" {
  tab = open_marked()
  for _ in 0..4 { tab.press_in("Edge 2", "right") }

  expect tab.texts(css("tbody .danger")) == [",200"] and tab.texts(css(".sums dd")) == ["35"]
}
