import test_tabs { BrowserTab, css }
import ../helpers {
  click_line, exported, findings, mark, open_file, open_marked, open_with_marks,
  open_with_third_line, rows, selected_line, story, sums, two_details, two_pages,
}

with test_tabs

fn titles(tab: BrowserTab) -> List<Text> { tab.texts(css(".problem h3")) }

test "a report with nothing wrong says so" {
  tab = open_marked(two_pages + "\n   GRAND TOTAL       1,235")
  tab.click("Mark as total")
  expect titles(tab).is_empty()
  expect tab.texts(css(".assurance")) == [
    "Every line is accounted for: 10 in all.",
    "No edge cuts through a number.",
    "The rows add up to 1 of 1 printed total.",
    "1 record was rejoined across a page break.",
  ]
  expect story(tab, 2) == "Line 2 is carried down to 2 rows."
  expect story(tab, 6) == "Line 6 is a header, so it stays out of the table."
  expect story(tab, 7)
    == "Line 7 is part of row 2, which is joined from lines 4, 7, across a page break."
  expect story(tab, 9) == "Line 9 is row 3."
  expect story(tab, 10) == "Line 10 is a total, and the rows add up to it."
}

test "a total that's wrong is shown with both figures" {
  tab = open_marked(two_pages + "\n   GRAND TOTAL       1,245")
  tab.click("Mark as total")
  expect titles(tab) == ["Column 3 doesn't add up"]
  expect tab.is_visible("Line 10 says 1,245, but the rows come to 1,235.")
  expect tab.texts(css("#line-9 .tick")) == ["✗"]
  expect story(tab, 10) == "Line 10 is a total of 1,245, but the rows come to 1,235."
}

test "a remark strands the wrap below it, until it's marked" {
  tab = open_marked(two_pages + "\n ** RECOUNT **\n      STEEL")
  expect titles(tab) == ["1 line is unrecognized", "1 wrap has no row"]
  mark(tab, 10, "note")
  expect titles(tab).is_empty() and rows(tab)[2] == "9, 11|SOUTH|B-7|HINGE STEEL|40"
}

test "a wrap with no detail above it is reported" {
  tab = open_marked(two_pages + "\nDEPOT: EAST\n      STEEL")
  expect titles(tab) == ["1 wrap has no row"]
  expect not tab.has_text(css(".checks"), "Every line is accounted for")
  tab.click("Line 11")
  expect selected_line(tab) == "11"
}

test "an edge that cuts a number can be moved clear with one click" {
  tab = open_marked()
  for _ in 0..4 { tab.press_in("Edge 2", "right") }

  expect titles(tab) == ["An edge cuts through 1 number", "Column 3 isn't a number in 1 row"]
  expect not tab.is_visible("No edge cuts through a number.")
  tab.click("Move it 1 left")
  expect titles(tab).is_empty() and rows(tab)[0] == "3|NORTH|A-1|BOLT|1,200"
}

test "a subheading says how many rows it covers, and its repeat says that it's one" {
  tab = test_tabs.open_tab("/")
  tab.click("See a finished example")
  expect story(tab, 12) == "Line 12 is carried down to 7 rows."
  click_line(tab, 22)
  expect story(tab, 32) == "Line 32 repeats an earlier heading, so its group carries on."
}

test "a column of signs is a problem until the edge by its figures is removed" {
  set_time_limit(120s)
  (value, column) =
    each(("-    8.00", 4), ("     8.00  CR", 5), ("(    8.00)", 4), ("-$   8.00", 4))
  tab = open_with_third_line("A-900  RETURN      1  {value}")
  expect titles(tab) == ["Column {column} has signs with no figures"]
  expect tab.texts(css(".problem .link")) == ["Line 3"]
  tab.click("Download CSV")
  tab.click("Cancel")
  tab.click("Remove edge 4")
  expect titles(tab).is_empty()
  expect exported(tab)[1..]
    == ["A-100|HEX BOLT|10|25.00", "A-200|WING NUT|4|8.00", "A-900|RETURN|1|-8.00"]
}

test "a column of signs can be left out, and then its figures stay as they are" {
  tab = open_with_third_line("A-900  RETURN      1  -    8.00")
  tab.click("Leave it out")
  expect titles(tab).is_empty()
  expect exported(tab)[1..]
    == ["A-100|HEX BOLT|10|25.00", "A-200|WING NUT|4|8.00", "A-900|RETURN|1|8.00"]
}

test "signs can be joined to the figures on either side, from Checks" {
  tab = open_with_third_line("A-900  RETURN      1  -    8.00")
  tab.click("Join to Column 3")
  expect titles(tab).is_empty() and rows(tab)[2] == "3|A-900|RETURN|-1|8.00"
  tab.click("Undo")
  tab.click("Join to Column 5")
  expect titles(tab).is_empty() and rows(tab)[2] == "3|A-900|RETURN|1|-8.00"
}

test "a total that can't be checked is remarked on, and Download doesn't ask" {
  set_time_limit(120s)
  tab = open_with_third_line(each("TOTAL             14   ********", "TOTAL: 99.00"))
  expect tab.texts(css(".remark h3")) == ["1 total line isn't fully checked"]
  expect titles(tab).is_empty() and not tab.has_text(css(".checks"), "1 of 1")
  expect tab.count(css(".tick")) == 0
  click_line(tab, 1)
  tab.click("Line 3")
  expect selected_line(tab) == "3" and exported(tab)[1..].size == 2
}

test "stars beside a total's figure aren't remarked on" {
  tab = open_with_third_line("TOTAL             14      33.00 **")
  expect tab.count(css(".remark")) == 0 and tab.texts(css(".tick")) == ["✓"]
  expect tab.is_visible("The rows add up to 2 of 2 printed totals.")
}

test "the other figures of a total with stars are still checked" {
  tab = open_with_third_line("TOTAL             14   ********\nTOTAL             **   ********")
  mark(tab, 4, "total")
  expect tab.texts(css(".remark :is(h3, .link)"))
    == ["2 total lines aren't fully checked", "Line 3", "Line 4"]
  expect tab.is_visible("The rows add up to the 1 printed total that could be checked.")
  expect story(tab, 3)
    == "Line 3 is a total with stars in place of a figure, so it isn't fully checked."
}

test "a total can be wrong as well as not fully checked" {
  tab = open_with_third_line("TOTAL             15   ********")
  expect titles(tab) == ["Column 3 doesn't add up"] and tab.texts(css(".tick")) == ["✗"]
  expect tab.is_visible("1 total line isn't fully checked")
}

test "an overprinted detail has its row, and is a problem" {
  details = two_details.lines()
  tab = open_file("{details[0]}\r{details[0]}\n{details[1]}\n")
  mark(tab, 1, "detail")
  expect tab.count(css(".line")) == 3 and rows(tab).size == 3
  expect titles(tab) == ["1 line is overprinted"] and tab.texts(css(".problem .link")) == ["Line 2"]
  tab.reload()
  tab.click("Copy")
  expect tab.is_visible("This table has 1 open problem") and tab.copied() is none
}

test "a carriage return that ends a line is no problem" {
  set_time_limit(120s)
  (details, end) = (two_details.lines(), each("\r", "\r\n"))
  tab = open_file("{details[0]}{end}{details[0]}{end}{details[1]}{end}")
  mark(tab, 1, "detail")
  expect rows(tab).size == 3 and titles(tab).is_empty()
}

test "a problem links to six of its lines, and counts the rest" {
  set_time_limit(120s)
  (count, more) = each((8, ["and 2 more".text()].list()), (6, List<Text>()))
  report = "A-100    HEX BOLT              10      25.00" + "\n         RECOUNT".repeat(count)
  tab = open_with_marks(report, ["detail"])
  expect titles(tab) == ["{count} lines are unrecognized"]
  expect tab.texts(css(".problem .links > *")) == List.filled_by(6, i => "Line {i + 2}") + more
}

test "dollars, euros and pounds are amounts, and another currency is a problem" {
  set_time_limit(120s)
  report = """
    A-100    HEX BOLT      $25.00
    A-200    WING NUT       €8.00
    A-300    RIVET          £1.00
    A-400    PIN            ¥4.00
    """
  tab = open_with_marks(report, List.filled(4, "detail"))
  expect findings(tab) == ["Column 3 isn't a number in 1 row", "Line 4"]
  expect sums(tab) == ["34.00"]
  expect exported(tab, asks: true)[1..]
    == ["A-100|HEX BOLT|25.00", "A-200|WING NUT|8.00", "A-300|RIVET|1.00", "A-400|PIN|¥4.00"]
}
