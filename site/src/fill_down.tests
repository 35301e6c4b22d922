// Reports that print an item once over all its lots, as a clerk sees them.
import test_tabs { BrowserTab, css }
import ./helpers { cells, exported, findings, open_pasted, save_as }

with test_tabs

const with_lots = """
  WAREHOUSE: 01 MAIN
  A-100    HEX BOLT, ZINC    L-01     10        25.00
           PLATED
                             L-02      5        12.50
                             L-03      2         5.00
  A-200                      L-07      4         8.00
                             L-08      1         2.00
  WAREHOUSE: 02 EAST
                             L-09      3         6.00
  """

const lot_rows: List<Text> = [
  "01 MAIN|A-100|HEX BOLT, ZINC PLATED|L-01|10|25.00",
  "01 MAIN|A-100|HEX BOLT, ZINC PLATED|L-02|5|12.50",
  "01 MAIN|A-100|HEX BOLT, ZINC PLATED|L-03|2|5.00",
  "01 MAIN|A-200||L-07|4|8.00",
  "01 MAIN|A-200||L-08|1|2.00",
  "02 EAST|||L-09|3|6.00",
]

fn open_filled(report: Str = with_lots) -> BrowserTab {
  tab = open_pasted(report)
  for key in ["2", "4", "5"] { tab.press(key) }

  tab.click("Columns")
  for column in 1..=2 { tab.type("Kind of detail column {column}", "Fill down") }

  tab.click("Checks")
  tab
}

test "lots get their item in the table, the CSV and Copy, and again from the saved recipe" {
  set_time_limit(120s)
  tab = open_filled()
  expect cells(tab) == lot_rows
  expect findings(tab) == ["1 row has nothing to be filled from", "Line 9"]
  expect exported(tab, asks: true)[1..] == lot_rows
  save_as(tab, "Lots")
  expect cells(open_pasted(with_lots)) == lot_rows
}

test "filling goes on past a repeated heading" {
  set_time_limit(120s)
  tab = open_filled(with_lots.replace("02 EAST", "01 MAIN (CONTINUED)"))
  expect cells(tab) == lot_rows[..5].list() + ["01 MAIN|A-200||L-09|3|6.00"]
  expect findings(tab).is_empty()
}

test "filling stops at an unrecognized line, and both it and the row below are problems" {
  set_time_limit(120s)
  tab = open_filled(with_lots.replace("WAREHOUSE: 02 EAST", "?? MISFEED ??"))
  expect cells(tab) == lot_rows[..5].list() + ["01 MAIN|||L-09|3|6.00"]
  expect findings(tab)
    == ["1 line is unrecognized", "Line 8", "1 row has nothing to be filled from", "Line 9"]
}

test "filled cells look different, and are sorted and searched as text" {
  set_time_limit(120s)
  tab = open_filled()
  name = "HEX BOLT, ZINC PLATED"
  expect tab.texts(css("tbody .filled:not(:empty)")) == ["A-100", name, "A-100", name, "A-200"]
  tab.click(css("th button", text: "Column 1"))
  expect tab.texts(css(".source")) == ["9", "2–3", "4", "5", "6", "7"]
  tab.type("Search the rows", "plated")
  test_tabs.wait(1s)
  expect tab.texts(css(".source")) == ["2–3", "4", "5"]
}

test "only the details offer Fill down, and it's never guessed" {
  set_time_limit(120s)
  tab = open_pasted(with_lots)
  for key in ["2", "4", "5"] { tab.press(key) }

  expect cells(tab)[1] == "01 MAIN|||L-02|5|12.50" and findings(tab).is_empty()
  tab.click("Columns")
  expect tab.count(css("option[value=fill_down]")) == 5 and tab.count(css("aside select")) == 7
}

test "a lot is filled from the row above, even if that one is skipped" {
  set_time_limit(120s)
  tab = open_filled(with_lots.replace("L-07      4", "L-07      0"))
  tab.click("Columns")
  tab.click("Skip zeros in detail column 4")
  expect cells(tab) == lot_rows.filter(row => not row.contains("L-07"))
}
