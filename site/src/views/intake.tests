import test_tabs { BrowserTab, css, open_tab }
import ../helpers {
  column_names, mark, open_marked, open_pasted, rows, save_as, selected_line, two_pages,
}

with test_tabs

fn open_another(tab: BrowserTab, report: Str) {
  tab.click("Open a report")
  tab.type("Report text", report)
  tab.click("Read this report")
}

test "next month's report is read with the saved recipe, in a new tab" {
  save_as(open_marked(), "Stock")
  tab = open_pasted(
    "ACME STOCK LIST       PAGE 1\nDEPOT: WEST\nC-3   HASP               7\n      STEEL"
  )
  expect rows(tab) == ["3–4|WEST|C-3|HASP STEEL|7"]
}

test "the sample's next month has two surprises, and each is mended in a step" {
  tab = open_tab("/")
  tab.click("See a finished example")
  expect tab.is_visible("20 rows") and tab.count(css(".problem")) == 0
  tab.click("Open a report")
  tab.click("Try the sample's next month")
  expect tab.texts(css(".problem h3"))[..2]
    == ["1 line is unrecognized", "An edge cuts through 1 number"]
  expect selected_line(tab) == "15" and not tab.has_text(css(".checks"), "The rows add up")
  tab.click("Mark as note")
  tab.click("Move it 1 left")
  expect tab.count(css(".problem")) == 0
  expect tab.texts(css(".sums dd")) == ["12,504,508", "2,831.94", "547,341.95"]
}

test "unsaved marks aren't put aside without asking" {
  tab = open_marked()
  open_another(tab, "Dear Sir,")
  tab.click("Cancel")
  tab.click("Close")
  expect tab.is_visible("3 rows")
  open_another(tab, "Dear Sir,")
  tab.click("Open without saving")
  expect tab.is_visible("1 unrecognized") and selected_line(tab) == "1"
}

test "a file in Latin-1 is read" {
  tab = open_tab("/")
  tab.add_file("stock.prn", "text/plain", concat(["CAF", [0xc9], "  12\r\n"]))
  tab.drop_files("Report text", ["stock.prn"])
  expect tab.has_text(css(".print"), "CAFÉ")
}

test "what isn't a report is refused with a reason" {
  set_time_limit(120s)
  tab = open_tab("/")
  tab.add_file("stock.pdf", "application/pdf", "%PDF-1.4")
  tab.drop_files("Report text", ["stock.pdf"])
  expect tab.screen().contains("stock.pdf isn't plain text")
  tab.type("Report text", "x".repeat(1001))
  tab.click("Read this report")
  expect tab.screen().contains("a line of over 1,000 characters")
}

test "a line may have 1,000 characters, and any spaces after them" {
  set_time_limit(120s)
  tab = open_pasted("X".repeat(1000) + " ".repeat(20))
  expect tab.is_visible("1 unrecognized") and not tab.screen().contains("a line of over")
}

test "a saved recipe keeps a column that's empty next month" {
  save_as(open_marked(), "Stock")
  tab = open_pasted("DEPOT: WEST\nC-3                      7")
  expect rows(tab) == ["2|WEST|C-3||7"]
}

test "a saved recipe keeps a heading's column in a month that has no headings" {
  first = open_marked()
  save_as(first, "Stock")
  tab = open_pasted("C-3   HASP               7")
  expect column_names(tab) == column_names(first)
  expect rows(tab) == ["1||C-3|HASP|7"]
}

test "two reports of one system are each read with their own recipe" {
  set_time_limit(120s)
  orders = two_pages.replace("STOCK", "ORDER")
  first = open_marked()
  second = open_marked(orders)
  save_as(first, "Stock")
  save_as(second, "Orders")
  expect open_pasted(orders).screen().contains("Read with the recipe “Orders”.")
}

test "an unsaved change doesn't keep a recipe that fits better from being used" {
  set_time_limit(120s)
  orders = two_pages.replace("DEPOT", "BUYER")
  tab = open_marked()
  save_as(open_marked(orders), "Orders")
  save_as(tab, "Stock")
  mark(tab, 1, "footer")
  open_another(tab, orders)
  expect tab.is_visible("Your recipe isn't saved")
  tab.click("Open without saving")
  expect tab.screen().contains("Read with the recipe “Orders”.")
}

test "a file from Windows keeps its dashes, quotes and euros" {
  tab = open_tab("/")
  tab.add_file("stock.prn", "text/plain", concat(["PIPE 6", [0x94], "  ", [0x96, 0x80], "12"]))
  tab.drop_files("Report text", ["stock.prn"])
  expect tab.texts(css(".print")) == ["PIPE 6” –€12"]
}
