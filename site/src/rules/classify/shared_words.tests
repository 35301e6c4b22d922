import ../helpers { Printed, expect_right, expect_right_after_one_mark, indented }
import ../role { Role }

type Boilerplate = header | footer | note
type Data = heading | subheading | wrap | detail | blank_detail | second_line

fn role_of(boilerplate: Boilerplate) -> Role {
  Role.from_name(boilerplate.name) else panic("each is a role")
}

// A line of data that says `words`.
fn data_line(kind: Data, words: Str) -> (Role, Text) {
  match kind {
    :heading => (:heading, words)
    :subheading => (:subheading, "  {words}")
    :wrap => (:wrap, "         {words}")
    :detail | :blank_detail => (:detail, "A-100    {words.pad_end(30)}10      25.00")
    :second_line => (:second_line, "         {words.pad_end(30)}B-11")
  }
}

// What's said by a line that stays out of the table, and by two lines of data.
table Likeness | marked: Str        | first: Str          | second: Str {
  company      | "ACME SUPPLY CO"   | "ACME SUPPLY NORTH" | "ACME SUPPLY SOUTH"
  advice       | "DO NOT REORDER"   | "DO NOT FREEZE"     | "DO NOT STACK"
  ending       | "END OF REPORT"    | "END OF REEL"       | "END OF BAR"
  longer       | "ACME SUPPLY"      | "ACME SUPPLY NORTH" | "ACME SUPPLY SOUTH YARD"
  reordered    | "NORTH QUAY STOCK" | "STOCK NORTH QUAY"  | "QUAY STOCK NORTH"
  numbered     | "ACME SUPPLY CO"   | "ACME SUPPLY CO 2"  | "ACME SUPPLY CO B7"
  month        | "ACME SUPPLY"      | "MAY ACME SUPPLY"   | "ACME SUPPLY SUN"
}

type Shift = Int where -2 <= it <= 4

test "data never stays out of the table for sharing words with a banner, a footer or a note" (
  boilerplate: Boilerplate,
  kind: Data,
  likeness: Likeness,
  shift: Shift,
) {
  // An item may leave its figures blank, and a banner may begin with a program's code.
  printed = [likeness.marked, likeness.first, likeness.second].map(
    words => if kind == :blank_detail {
      (Role.detail, "A-200    " + words)
    } else {
      data_line(kind, words)
    }
  )
  other = printed[0].1.replace("A-100", "IC400").replace("A-200", "IC400")
  indent = other.size - other.trim_start().size
  marked: Printed = [
    (role_of(boilerplate), indented(max(indent + shift, 0), other.trim_start())),
    data_line(kind, "RIVER ROAD DEPOT"),
  ]
  expect_right_after_one_mark(marked, marked + printed[1..])
}

// A line that stays out of the table, as it's marked and as it's printed later on.
table Reprint | first: Str                | later: Str {
  month       | "STOCK FOR JANUARY"       | "STOCK FOR MAY"
  short_month | "STOCK FOR AUG. 2027"     | "STOCK FOR SEPT 2027"
  months      | "STOCK FOR JAN-FEB"       | "STOCK FOR MAR-APR"
  date        | "STOCK AT 31ST JAN 2027"  | "STOCK AT 1ST MAR 2027"
  padded_date | "STOCK AT  1/ 5/27"       | "STOCK AT 12/15/27"
  time        | "RUN ON MONDAY 9:05 A.M." | "RUN ON THURS 12:30 P.M."
  page        | "STOCK LIST PAGE 9"       | "STOCK LIST PAGE10"
  later_pages | "STOCK LIST"              | "STOCK LIST    PAGE 2"
  bare_month  | "JANUARY 2027"            | "MAY 2027"
  label       | "NOTE: SEE THE MANAGER"   | "NOTE: RECOUNT"
}

test "a banner, a footer or a note needs no new mark for a date, a page number or what a label says" (
  boilerplate: Boilerplate,
  kind: Data,
  reprint: Reprint,
) {
  (role, text) = data_line(kind, "RIVER ROAD DEPOT")
  indent = text.size - text.trim_start().size
  expect_right(
    [(role_of(boilerplate), indented(indent, reprint.first)), (role, text)],
    [(role_of(boilerplate), indented(indent, reprint.later))],
  )
}

test "a banner's other words may change, if it has a phrase that the heading lacks" {
  expect_right(
    [(:header, "ACME STOCK LIST    RUN BY AL"), (:heading, "RIVER ROAD DEPOT")],
    [(:header, "ACME STOCK LIST    RUN BY JO")],
  )
}

test "a banner that's only a date and a page number isn't asked about, though its phrases move" {
  expect_right(
    [(:header, "MONDAY, JANUARY 31, 2027   1"), (:heading, "RIVER ROAD DEPOT")],
    [(:header, "FRIDAY, MAY 1, 2027      2")],
  )
}

test "a heading that's only a number is never taken for a date" {
  expect_right_after_one_mark(
    [(:header, "01/31/27"), (:heading, "101")],
    [(:heading, "102"), (:heading, "103")],
  )
}

test full_wording {
  "Stock at 31st Jan. 2027, 9:05 P.M.   Page 2" => ["STOCK", "AT", "#"]
  "IC40  ACME CO 2"                             => ["IC", "#", "ACME", "CO", "#"]
  "MAY ACME"                                    => ["#", "ACME"]
  "-----"                                       => []
}
