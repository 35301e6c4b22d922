import test_tabs { css }
import ../helpers { column_names, open_marked, rows }

with test_tabs

test "columns are named, left out and split, and can be guessed again" {
  tab = open_marked()
  tab.click("Columns")
  tab.type("Name of detail column 3", "On hand")
  tab.press("enter")
  tab.type("Kind of detail column 2", "Left out")
  expect column_names(tab) == "Lines|Depot|Column 1|On hand"
  expect rows(tab)[1] == "4, 7|NORTH|A-2|-5"
  tab.type("Kind of detail column 3", "Text")
  expect rows(tab)[1] == "4, 7|NORTH|A-2|5-"
  tab.click("Split detail column 1")
  expect column_names(tab) == "Lines|Depot|Column 1|Column 2|On hand"
  tab.click("Guess again for Details")
  expect column_names(tab) == "Lines|Depot|Column 1|Column 2|Column 3"
}

test "a name that's half typed stays with its column when another is removed" {
  tab = open_marked()
  tab.click("Columns")
  tab.type("Name of detail column 3", "On hand")
  tab.click("Remove edge 1")
  expect column_names(tab) == "Lines|Depot|Column 1|On hand"
}

test "removing a mark leaves its lines unrecognized" {
  tab = open_marked()
  tab.click("Marks")
  expect tab.texts(css(".marks small"))
    == ["Matches 2 lines", "Matches 2 lines", "Matches 3 lines", "Matches 1 line"]
  tab.click("Remove mark 2")
  expect tab.is_visible("2 unrecognized") and rows(tab)[0] == "3|A-1|BOLT|1,200"
}
