import csv
import test_tabs
import ../helpers { open_marked, open_with_third_line, two_pages }

with test_tabs

test "the file has every row, whatever is searched for" {
  tab = open_marked(two_pages.replace("HINGE", "=SUM("))
  tab.type("Search the rows", "brass")
  tab.click("Download CSV")
  expect tab.downloads().map(file => file.name) == ["Pasted report.csv"]
  expect tab.downloads()[0].text().lines() == [
    "Depot,Column 1,Column 2,Column 3",
    "NORTH,A-1,BOLT,1200",
    `"NORTH","A-2","WING NUT, BRASS","-5"`,
    `"SOUTH","B-7","'=SUM(","40"`,
  ]
}

test "the table is copied with tabs between its cells" {
  tab = open_marked()
  tab.click("Copy")
  expect csv.rows(tab.copied() else "", '\t')[2] == ["NORTH", "A-2", "WING NUT, BRASS", "-5"]
}

test "a table that leaves out a line isn't downloaded without a warning" {
  tab = open_marked(two_pages + "\n ** RECOUNT **")
  tab.click("Download CSV")
  expect tab.is_visible("It leaves out 1 line that may hold data.")
  tab.click("Cancel")
  expect tab.downloads().is_empty()
  tab.click("Download CSV")
  tab.click("Download anyway")
  expect tab.downloads().size == 1
}

test "a table that leaves out a line isn't copied without a warning" {
  tab = open_marked(two_pages + each("\n ** RECOUNT **", "\nDEPOT: EAST\n      STEEL"))
  tab.click("Copy")
  expect tab.is_visible("It leaves out 1 line that may hold data.")
  tab.click("Cancel")
  expect tab.copied() is none
  tab.click("Copy")
  tab.click("Copy anyway")
  expect csv.rows(tab.copied() else "", '\t').map(row => row.join("|")) == [
    "Depot|Column 1|Column 2|Column 3",
    "NORTH|A-1|BOLT|1200",
    "NORTH|A-2|WING NUT, BRASS|-5",
    "SOUTH|B-7|HINGE|40",
  ]
}

test "a table with a number that's cut isn't taken without a warning" {
  tab = open_marked()
  for _ in 0..4 { tab.press_in("Edge 2", "right") }

  tab.click(each("Copy", "Download CSV"))
  expect tab.is_visible("Some of its values may be wrong.")
  tab.press("escape")
  expect tab.copied() is none and tab.downloads().is_empty()
}

test "Copy protects codes as the CSV does" {
  tab = open_with_third_line("007    1-2         1       8.00-")
  tab.click("Copy")
  tab.click("Download CSV")
  expect csv.rows(tab.downloads()[0].text(), ',')[3] == ["'007", "'1-2", "1", "-8.00"]
  expect csv.rows(tab.copied() else "", '\t')[3] == ["'007", "'1-2", "1", "-8.00"]
}
