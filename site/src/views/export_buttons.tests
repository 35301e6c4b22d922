import test_tabs { BrowserTab, css }
import ../helpers {
  copied, downloaded, open_file, open_marked, open_pasted, open_with_third_line, save_as,
  two_details, two_pages,
}
import ../rules/amount
import ../rules/cuts { Cut }
import ../rules/problems { Fault }
import ../rules/totals { Check }

with test_tabs

test "the file has every row, whatever is searched for" {
  tab = open_marked(two_pages.replace("HINGE", "=SUM("))
  tab.type("Search the rows", "brass")
  tab.click("Download CSV")
  expect tab.downloads().map(file => file.name) == ["Pasted report.csv"]
  expect tab.downloads()[0].text().lines() == [
    "Depot,Column 1,Column 2,Column 3",
    "NORTH,A-1,BOLT,1200",
    `"NORTH","A-2","WING NUT, BRASS","-5"`,
    `"SOUTH","B-7","'=SUM(","40"`,
  ]
}

test "the table is copied with tabs between its cells" {
  tab = open_marked()
  tab.click("Copy")
  expect copied(tab)[2] == ["NORTH", "A-2", "WING NUT, BRASS", "-5"]
}

test "a table that leaves out a line isn't downloaded without a warning" {
  tab = open_marked(two_pages + "\n ** RECOUNT **")
  tab.click("Download CSV")
  expect tab.is_visible("It leaves out 1 line that may hold data.")
  tab.click("Cancel")
  expect tab.downloads().is_empty()
  tab.click("Download CSV")
  tab.click("Download anyway")
  expect tab.downloads().size == 1
}

test "a table that leaves out a line isn't copied without a warning" {
  tab = open_marked(two_pages + each("\n ** RECOUNT **", "\nDEPOT: EAST\n      STEEL"))
  tab.click("Copy")
  expect tab.is_visible("It leaves out 1 line that may hold data.")
  tab.click("Cancel")
  expect tab.copied() is none
  tab.click("Copy")
  tab.click("Copy anyway")
  expect copied(tab).map(row => row.join("|")) == [
    "Depot|Column 1|Column 2|Column 3",
    "NORTH|A-1|BOLT|1200",
    "NORTH|A-2|WING NUT, BRASS|-5",
    "SOUTH|B-7|HINGE|40",
  ]
}

test "a table with a number that's cut isn't taken without a warning" {
  tab = open_marked()
  for _ in 0..4 { tab.press_in("Edge 2", "right") }

  tab.click(each("Copy", "Download CSV"))
  expect tab.is_visible("Some of its values may be wrong.")
  tab.press("escape")
  expect tab.copied() is none and tab.downloads().is_empty()
}

test "Copy protects codes as the CSV does" {
  tab = open_with_third_line("007    1-2         1       8.00-")
  tab.click("Copy")
  tab.click("Download CSV")
  expect downloaded(tab)[3] == ["'007", "'1-2", "1", "-8.00"]
  expect copied(tab)[3] == ["'007", "'1-2", "1", "-8.00"]
}

// Opens a report that has no other problem, and returns some of what Checks should say of it. A new
// kind of fault needs an arm here, and a place in the test below.
fn open_with_only(fault: Fault) -> (BrowserTab, Text) {
  match fault {
    :unrecognized => (open_marked(two_pages + "\n ** RECOUNT **"), "1 line is unrecognized")
    :stranded_second_line => {
      tab = open_pasted("   ACME  B-11\n{two_details}")
      for role in ["second line", "detail"] { tab.click("Mark as {role}") }

      (tab, "1 second line has no row")
    }
    :stranded_wrap => (open_marked(two_pages + "\nDEPOT: EAST\n      STEEL"), "1 wrap has no row")
    :empty_heading => (open_marked(two_pages + "\nDEPOT:"), "1 heading has no text")
    :lost_text(_, _) => {
      save_as(open_marked(two_pages.replace("DEPOT", "    DEPOT")), "Stock")
      (
        open_pasted(
          two_pages
            .replace("DEPOT: NORTH", " DEPOT: 1 NORTH")
            .replace("DEPOT: SOUTH", "    DEPOT: SOUTH")
        ),
        "1 heading loses text to a column that's left out",
      )
    }
    :replaced_heading => {
      tab = open_pasted("DEPOT: NORTH\nMANAGER: AL\n{two_details}")
      for role in ["heading", "heading", "detail"] { tab.click("Mark as {role}") }

      (tab, "1 heading is replaced by the next")
    }
    :overprinted => {
      tab = open_file(two_details.replace("\n", "\r") + "\n")
      tab.click("Mark as detail")
      (tab, "1 line is overprinted")
    }
    :nothing_to_fill_from => {
      tab = open_pasted("       WASHER      1       1.00\n{two_details}")
      tab.click("Mark as detail")
      tab.click("Columns")
      tab.type("Kind of detail column 1", "Fill down")
      tab.click("Checks")
      (tab, "1 row has nothing to be filled from")
    }
    :cut(_, cut) => {
      tab = open_pasted(two_details)
      tab.click("Mark as detail")
      (key, presses) = if cut.through == :word { ("right", 1) } else { ("left", 3) }
      for _ in 0..presses { tab.press_in("Edge 1", key) }

      (tab, "An edge cuts through 2 {cut.through.name}s")
    }
    :bare_signs(_) => (
      open_with_third_line("A-900  RETURN      1  -    8.00"),
      "Column 4 has signs with no figures",
    )
    :spill(_) => {
      tab = open_pasted(two_details)
      tab.click("Mark as detail")
      save_as(tab, "Stock")
      (open_pasted("A-900  EYE BOLT 4          9.00"), "Text runs into Column 3 on 1 line")
    }
    :not_a_number(_) =>
      (open_marked(two_pages + "\nB-8   HASP            1,50"), "Column 3 isn't a number in 1 row")
    :mismatch(_) => (
      open_with_third_line("TOTAL             14      34.00"),
      "Line 3 says 34.00, but the rows come to 33.00.",
    )
  }
}

test "Copy and Download each ask first, whatever kind of problem is the only one" {
  set_time_limit(120s)
  (tab, finding) = open_with_only(
    each(
      Fault.unrecognized,
      Fault.stranded_second_line,
      Fault.stranded_wrap,
      Fault.empty_heading,
      Fault.lost_text(:heading, 0),
      Fault.replaced_heading,
      Fault.overprinted,
      Fault.nothing_to_fill_from,
      Fault.cut(:detail, Cut { edge: 4, through: :number }),
      Fault.cut(:detail, Cut { edge: 8, through: :word }),
      Fault.bare_signs(3),
      Fault.spill(2),
      Fault.not_a_number(3),
      Fault.mismatch(Check { line: 2, field: 3, printed: amount.zero, sum: amount.zero }),
    )
  )
  expect tab.count(css(".problem")) == 1 and tab.is_visible(finding)
  for button in ["Copy", "Download CSV"] {
    tab.click(button)
    expect tab.is_visible("This table has 1 open problem")
    tab.click("Cancel")
  }

  expect tab.copied() is none and tab.downloads().is_empty()
}
