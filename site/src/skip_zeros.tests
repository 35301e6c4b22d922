// Reports that list items with no stock, as a clerk sees them.
import test_tabs { BrowserTab, css }
import ./helpers {
  cells, column_names, exported, findings, mark, open_pasted, save_as, story, sums,
}

with test_tabs

const stock = """
  ITEM     DESCRIPTION        ON HAND   ON ORDER
  WAREHOUSE: 01 MAIN
  A-100    HEX BOLT               10          0
  A-200    WING NUT                0         50
  A-300    WASHER, FLAT         0.00          0
           ZINC PLATED
  A-400    COTTER PIN              3-         0
  A-500    RIVET                              8
  A-600    SHIM                    0-       .00
  A-700    WIRE ROPE            0.25          0
  """

const on_hand = "Skip zeros in detail column 3"
const on_order = "Skip zeros in detail column 4"
const names = "Warehouse|Item|Description|On hand|On order"
const all_items = "A-100 A-200 A-300 A-400 A-500 A-600 A-700"
const in_stock = "A-100 A-400 A-500 A-700"

fn open_stock(report: Str = stock) -> BrowserTab {
  tab = open_pasted(report)
  for key in ["1", "2", "4"] { tab.press(key) }

  mark(tab, 6, "wrap")
  tab.click("Columns")
  tab
}

fn items(tab: BrowserTab) -> Text {
  cells(tab).map(row => row.split_text("|")[1].text()).join(" ")
}

test "a tick takes the zeros out of the table, its sums, its search, the CSV and Copy" {
  set_time_limit(120s)
  tab = open_stock()
  expect column_names(tab) == "Lines|{names}" and items(tab) == all_items
  expect tab.count(css("aside [type=checkbox]")) == 2
  expect not tab.is_checked(on_hand) and not tab.is_checked(on_order)
  tab.click(on_hand)
  expect items(tab) == in_stock and tab.is_visible("4 rows") and sums(tab) == ["7.25", "8"]
  tab.click(css("th button", text: "On hand"))
  expect items(tab) == "A-400 A-500 A-700 A-100"
  tab.type("Search the rows", "WING")
  test_tabs.wait(1s)
  expect items(tab) == "" and not tab.screen().contains("Every row was skipped")
  expect exported(tab) == [
    names,
    "01 MAIN|A-100|HEX BOLT|10|0",
    "01 MAIN|A-400|COTTER PIN|-3|0",
    "01 MAIN|A-500|RIVET||8",
    "01 MAIN|A-700|WIRE ROPE|0.25|0",
  ]
  expect tab.screen().contains("Copied 4 rows")
}

test "with two ticks a row has to be zero in both, and each tick can be undone" {
  set_time_limit(120s)
  tab = open_stock()
  for box in [on_hand, on_order] { tab.click(box) }

  expect items(tab) == "A-100 A-200 A-400 A-500 A-700" and sums(tab) == ["7.25", "58"]
  tab.press("ctrl+z")
  expect items(tab) == in_stock and tab.is_checked(on_hand) and not tab.is_checked(on_order)
  tab.click("Undo")
  expect items(tab) == all_items and not tab.is_checked(on_hand)
}

test "any column of numbers may be the only one ticked, and unticking can be undone too" {
  set_time_limit(120s)
  tab = open_stock()
  tab.click(on_order)
  expect items(tab) == "A-200 A-500"
  tab.click(on_order)
  expect items(tab) == all_items
  tab.click("Undo")
  expect items(tab) == "A-200 A-500"
}

test "a tick outlasts a new name and a moved edge, but not another kind" {
  set_time_limit(120s)
  tab = open_stock()
  tab.click(on_hand)
  tab.type("Name of detail column 3", "Stock")
  tab.press("enter")
  tab.press_in("Edge 2", "left")
  expect column_names(tab).contains("|Stock|") and items(tab) == in_stock
  tab.type("Kind of detail column 3", "Text")
  expect items(tab) == all_items and not tab.is_visible(on_hand)
  tab.type("Kind of detail column 3", "Number")
  expect items(tab) == all_items and not tab.is_checked(on_hand)
}

test "a tick goes when its column is split, joined or guessed again" {
  set_time_limit(120s)
  tab = open_stock()
  tab.click(on_hand)
  for step in [
    "Split detail column 3",
    "Remove edge 2",
    "Remove edge 3",
    "Guess again for Details",
  ] {
    tab.click(step)
    expect items(tab) == all_items and tab.count(css("aside :checked[type=checkbox]")) == 0
    tab.click("Undo")
    expect items(tab) == in_stock
  }
}

test "a saved recipe skips next month's zeros, even if that's every row" {
  set_time_limit(120s)
  tab = open_stock()
  tab.click(on_hand)
  save_as(tab, "Stock")
  next = open_pasted(stock.replace("  10  ", "   0  ").replace("0         50", "7         50"))
  expect items(next) == "A-200 A-400 A-500 A-700"

  bare = open_pasted([0, 1, 3].map(line => stock.lines()[line].text()).join("\n"))
  expect bare.screen().contains("Every row was skipped") and bare.is_visible("0 rows")
  expect exported(bare) == [names]
}

test "the second lines' numbers have the box, and a heading's don't" {
  set_time_limit(120s)
  tab = open_pasted(helpers.with_vendors.replace("120", "  0"))
  for key in ["1", "1", "1", "2", "4"] { tab.press(key) }

  for (line, role) in [(7, "second line"), (13, "total"), (6, "wrap")] { mark(tab, line, role) }

  tab.click("Columns")
  tab.type("Kind of heading column 2", "Number")
  expect tab.count(css("aside [type=checkbox]")) == 3
  tab.click("Skip zeros in second line column 3")
  expect items(tab) == "A-100 A-300"
}

test "the page says which rows were skipped, and numbers the others as the table has them" {
  set_time_limit(120s)
  tab = open_stock()
  expect not tab.screen().contains("skipped")
  tab.click(on_hand)
  expect tab.is_visible("3 skipped")
  expect story(tab, 2) == "Line 2 is carried down to 4 rows."
  expect story(tab, 7) == "Line 7 is row 2."
  for line in [4, 6] {
    expect story(tab, line).starts_with("Line {line} is skipped")
  }

  expect tab.count(css("tr[aria-current=true]")) == 0
  tab.click("Checks")
  expect findings(tab) == ["3 rows are skipped as zero", "Line 4", "Line 5", "Line 9"]
}

test "a printed total still agrees when a row that it counts is skipped" {
  set_time_limit(120s)
  tab = open_stock(stock + "\nTOTAL                         7.25         58")
  mark(tab, 11, "total")
  tab.click(on_hand)
  tab.click("Checks")
  expect tab.is_visible("The rows add up to 2 of 2 printed totals.") and sums(tab) == ["7.25", "8"]
  expect exported(tab).size == 5
}

test "a row that's skipped because an edge cut its 10 to 0 isn't lost without a warning" {
  set_time_limit(120s)
  tab = open_stock()
  tab.click(on_hand)
  while tab.attribute("Edge 2", "aria-valuenow") != "33" { tab.press_in("Edge 2", "right") }

  tab.click("Checks")
  expect not items(tab).contains("A-100")
  expect findings(tab)[..4] == ["An edge cuts through 3 numbers", "Line 3", "Line 5", "Line 10"]
  tab.click("Download CSV")
  expect tab.is_visible("Download anyway") and tab.downloads().is_empty()
}
