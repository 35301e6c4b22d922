// What the page tests share.
import csv
import test_tabs { BrowserTab, css, open_tab }

pub fn open_pasted(report: Str) -> BrowserTab {
  tab = open_tab("/")
  tab.type("Report text", report)
  tab.click("Read this report")
  tab
}

// Lines are numbered from 1, as they are on the page.
pub fn click_line(tab: BrowserTab, number: Int) { tab.click(css("#line-{number - 1} .margin")) }

pub fn mark(tab: BrowserTab, number: Int, role: Str) {
  click_line(tab, number)
  tab.click("Mark as {role}")
}

// Opens a report, and marks its first lines with these roles.
pub fn open_with_marks(report: Str, roles: [Str]) -> BrowserTab {
  tab = open_pasted(report)
  for i, role in roles { mark(tab, i + 1, role) }

  tab
}

pub fn tags(tab: BrowserTab) -> Text { tab.texts(css(".line .tag")).join(" ") }

pub fn selected_line(tab: BrowserTab) -> Text {
  tab.texts(css(".line[aria-selected=true] .line-number")).join(" ")
}

// Clicks a line, and returns what the page says became of it.
pub fn story(tab: BrowserTab, number: Int) -> Text {
  click_line(tab, number)
  tab.texts(css(".story")).join("")
}

pub const two_pages = """
  ACME STOCK LIST       PAGE 1
  DEPOT: NORTH
  A-1   BOLT           1,200
  A-2   WING NUT,          5-

  ACME STOCK LIST       PAGE 2
        BRASS
  DEPOT: SOUTH
  B-7   HINGE             40
  """

pub fn open_marked(report: Str = two_pages) -> BrowserTab {
  tab = open_pasted(report)
  for role in ["header", "heading", "detail", "wrap"] { tab.click("Mark as {role}") }

  tab
}

pub fn column_names(tab: BrowserTab) -> Text { tab.texts(css("thead th")).join("|") }

pub fn rows(tab: BrowserTab) -> List<Text> {
  cells = tab.texts(css("tbody tr[aria-current] > *"))
  cells.chunks(tab.count(css("thead th"))).list().map(row => row.join("|"))
}

// The rows without their line numbers.
pub fn cells(tab: BrowserTab) -> List<Text> {
  rows(tab).map(row => (row.cut('|').1 else "").text())
}

pub fn sums(tab: BrowserTab) -> List<Text> { tab.texts(css(".sums dd")) }

pub fn findings(tab: BrowserTab) -> List<Text> {
  tab.texts(css(":is(.problem, .remark) :is(h3, .link)"))
}

pub fn downloaded(tab: BrowserTab) -> List<List<Text>> { csv.rows(tab.downloads()[0].text(), ',') }
pub fn copied(tab: BrowserTab) -> List<List<Text>> { csv.rows(tab.copied() else "", '\t') }

// Downloads and copies the table, and returns the names and the rows that both have. Each has to
// ask first just if `asks` is true.
pub fn exported(tab: BrowserTab, asks: Bool = false) -> List<Text> {
  tab.click("Download CSV")
  if asks { tab.click("Download anyway") }
  tab.click("Copy")
  if asks { tab.click("Copy anyway") }
  expect copied(tab) == downloaded(tab)
  downloaded(tab).map(row => row.join("|"))
}

// Presses Download, and returns whether it asked first.
pub fn download_asks(tab: BrowserTab) -> Bool {
  tab.click("Download CSV")
  asks = tab.downloads().is_empty()
  if asks { tab.click("Cancel") }

  asks
}

pub fn save_as(tab: BrowserTab, name: Str) {
  tab.click("Save recipe")
  tab.type(css("dialog input"), name)
  tab.press("enter")
}

// Saves the recipe, and opens another report with it in a new tab.
pub fn next_month(tab: BrowserTab, report: Str) -> BrowserTab {
  save_as(tab, "Stock")
  open_pasted(report)
}

pub const two_details = """
  A-100  HEX BOLT   10      25.00
  A-200  WING NUT    4       8.00
  """

// The third line is marked as a total if it begins with TOTAL, and otherwise as a detail.
pub fn open_with_third_line(third: Str) -> BrowserTab {
  tab = open_pasted("{two_details}\n{third}")
  mark(tab, 1, "detail")
  mark(tab, 3, if third.starts_with("TOTAL") { "total" } else { "detail" })
  tab
}

pub const with_vendors = """
  IC2040        STOCK STATUS REPORT            PAGE 1
  ITEM     DESCRIPTION               QTY        VALUE
           VENDOR         BIN    REORDER    LAST SOLD
  WAREHOUSE: 01 MAIN
  A-100    HEX BOLT, ZINC             10        25.00
           PLATED
           ACME CORP      B-11         5     01/11/27
  A-200    WING NUT                    4         8.00
           NORTHERN BOLT  B-12       120     01/12/27
           AND SCREW
  A-300    WASHER                      1         1.00
           ACME CORP      C-07        30     12/30/26
  TOTAL                               15        34.00
  """

// A text field would turn a file's carriage returns into line feeds.
pub fn open_file(report: Str) -> BrowserTab {
  tab = open_tab("/")
  tab.add_file("stock.txt", "text/plain", report)
  tab.drop_files("Report text", ["stock.txt"])
  tab
}
