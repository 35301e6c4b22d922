import test_tabs { css, open_tab }
import ./helpers { click_line, mark, open_pasted, selected_line, tags, two_pages }
import ./samples/samples

with test_tabs

test "marking one line classifies the others of its shape, and the counts add up" {
  tab = open_pasted(two_pages)
  expect tab.is_visible("8 unrecognized") and tab.is_visible("1 blank")
  mark(tab, 1, "header")
  mark(tab, 3, "detail")
  expect tags(tab)
    == "Page header Unrecognized Detail Detail Page header Unrecognized Unrecognized Detail"
  expect tab.texts(css(".mark .count")) == ["2", "0", "0", "3", "0", "0", "0", "0", "0"]
  expect tab.is_visible("3 unrecognized")
}

test "marking moves on to the next unrecognized line, and a correction doesn't" {
  tab = open_pasted(two_pages)
  expect selected_line(tab) == "1"
  tab.click("Mark as footer")
  expect selected_line(tab) == "2"
  mark(tab, 1, "header")
  expect selected_line(tab) == "1" and not tags(tab).contains("Footer")
}

test "a blank line can't be marked" {
  tab = open_pasted(two_pages)
  click_line(tab, 4)
  expect not tab.is_disabled("Mark as detail")
  tab.press_in("Report lines", "down")
  expect selected_line(tab) == "5" and tab.is_disabled("Mark as detail")
}

test "the work outlasts a reload" {
  tab = open_pasted(two_pages)
  mark(tab, 3, "detail")
  tab.reload()
  expect tab.is_visible("5 unrecognized")
}

test "the page works when nothing can be stored" {
  tab = open_tab("/")
  tab.set_storage_full(true)
  tab.type("Report text", two_pages)
  tab.click("Read this report")
  mark(tab, 3, "detail")
  expect tab.is_visible("5 unrecognized")
}

test "a report is marked from the keyboard, and each mark can be undone" {
  tab = open_pasted(two_pages)
  for key in ["1", "2", "4", "5"] { tab.press(key) }

  expect tags(tab) == "Page header Heading Detail Detail Page header Wrap Heading Detail"
  tab.press("ctrl+z")
  tab.click("Undo")
  expect tab.is_visible("4 unrecognized")
  tab.click("Redo")
  expect tab.is_visible("1 unrecognized")
}

test "the key N goes round the unrecognized lines, and keys undo and redo a mark" {
  set_time_limit(120s)
  tab = open_pasted("""
    A-100    HEX BOLT              10      25.00
             RECOUNT
    A-200    WING NUT               4       8.00
             DAMAGED
    A-300    RIVET                  1       1.00
    """)
  mark(tab, 1, "detail")
  click_line(tab, 3)
  tab.press("n")
  expect selected_line(tab) == "4"
  tab.press("n")
  expect selected_line(tab) == "2"
  tab.press("ctrl+z")
  expect tab.is_visible("5 unrecognized")
  tab.press("ctrl+shift+z")
  expect tab.is_visible("2 unrecognized")
}

test "a key that's held down marks one line" {
  tab = open_pasted(two_pages)
  tab.key_down("1")
  tab.key_repeat("1")
  tab.key_up("1")
  expect tab.is_visible("6 unrecognized")
}

test "both screens fit a phone" {
  tab = open_tab("/")
  tab.resize(390, 800)
  expect not tab.overflows_horizontally(css("html"))
  tab.click("See a finished example")
  expect not tab.overflows_horizontally(css("html"))
}

test "a report of 900 pages is read whole" {
  set_time_limit(120s)
  tab = open_tab("/")
  tab.add_file("long.txt", "text/plain", samples.january.repeat(300))
  tab.drop_files("Report text", ["long.txt"])
  for key in ["1", "1", "1", "1", "2", "3", "4", "5", "7", "6", "7"] { tab.press(key) }

  expect tab.is_visible("6,000 rows")
  expect tab.texts(css(".sums dd"))[2] == "12,311,640.00"
  expect tab.is_visible("300 records were rejoined across a page break.")

  // Only the first copy's grand total is that of all the rows above it.
  expect tab.texts(css(".problem h3")) == ["On hand doesn't add up", "Value doesn't add up"]
}

test "nothing that's pressed at random breaks the page" {
  set_time_limit(120s)
  tab = open_tab("/")
  tab.click(each("See a finished example", "Mark a sample yourself"))
  tab.run_random_steps(80)
}
