import test_tabs { BrowserTab, css }
import ../helpers { click_line, open_marked, rows }

with test_tabs

// Points at the gap before a character of the report, on its third line.
fn point_at(tab: BrowserTab, position: Int) {
  text = tab.bounding_box(css("#line-2 .print"))
  tab.point_at(css("body"), text.x + F64(position * character_pixels), text.y + 10.0)
}

fn edge(tab: BrowserTab, number: Int) -> Text? { tab.attribute("Edge {number}", "aria-valuenow") }

test "an edge that's dragged into a number is flagged at once, and changes the table when it's let go" {
  tab = open_marked()
  expect edge(tab, 2) == "18" and tab.count(css(".cut")) == 0
  point_at(tab, 18)
  tab.pointer_down()
  point_at(tab, 23)
  expect tab.texts(css(".line:has(.through-number) .line-number")) == ["3"]
  expect rows(tab)[0] == "3|NORTH|A-1|BOLT|1,200"
  tab.pointer_up()
  expect edge(tab, 2) == "23" and rows(tab)[0] == "3|NORTH|A-1|BOLT 1,|200"
}

test "Escape takes back a drag" {
  tab = open_marked()
  point_at(tab, 18)
  tab.pointer_down()
  point_at(tab, 0)
  expect edge(tab, 2) == "7"
  tab.press("escape")
  tab.pointer_up()
  expect edge(tab, 2) == "18"
}

test "edges are added on the ruler, moved by keys and removed" {
  tab = open_marked()
  tab.point_at(css(".ticks"), 17.0, 8.0)
  tab.pointer_down()
  tab.pointer_up()
  expect rows(tab)[2] == "9|SOUTH|B-|7|HINGE|40"
  tab.press_in("Edge 1", "left")
  expect rows(tab)[2] == "9|SOUTH|B|-7|HINGE|40"
  tab.click("Remove edge 1")
  expect rows(tab)[2] == "9|SOUTH|B-7|HINGE|40"
}

test "the ruler shows the columns of the line that's selected" {
  tab = open_marked()
  click_line(tab, 2)
  expect tab.texts(css(".ruler .column")) == ["Left out", "Depot"]
  tab.type(css(".ruler select"), "Details")
  expect tab.texts(css(".ruler .column")) == ["Column 1", "Column 2", "Column 3"]
}

test "a whole drag is undone in one step" {
  tab = open_marked()
  point_at(tab, 18)
  tab.pointer_down()
  for position in [19, 20, 21] { point_at(tab, position) }
  tab.pointer_up()
  expect edge(tab, 2) == "21"
  tab.click("Undo")
  expect edge(tab, 2) == "18" and tab.is_visible("0 unrecognized")
}

test "a drag that's interrupted by Undo moves no other edge" {
  tab = open_marked()
  tab.click("Remove edge 1")
  point_at(tab, 18)
  tab.pointer_down()
  point_at(tab, 10)
  tab.press("ctrl+z")
  tab.pointer_up()
  expect edge(tab, 1) == "6" and edge(tab, 2) == "18"
}

test "a drag whose edge is undone away leaves nothing behind" {
  tab = open_marked()
  tab.point_at(css(".ticks"), 216.0, 8.0)
  tab.pointer_down()
  tab.pointer_up()
  point_at(tab, 27)
  tab.pointer_down()
  point_at(tab, 24)
  tab.press("ctrl+z")
  tab.pointer_up()
  tab.click("Redo")
  expect edge(tab, 3) == "27"
}

test "an edge can be dragged straight after typing a column's name" {
  tab = open_marked()
  tab.click("Columns")
  tab.type("Name of detail column 3", "Count")
  point_at(tab, 18)
  tab.pointer_down()
  point_at(tab, 20)
  tab.pointer_up()
  expect edge(tab, 2) == "20" and tab.value("Name of detail column 3") == "Count"
}
