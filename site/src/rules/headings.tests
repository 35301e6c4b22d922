fn heading(name: Str) -> Title? { Title { level: :heading, cells: [name] } }
fn continued(name: Str) -> Title? { Title { level: :heading, cells: [name], is_continued: true } }
fn subheading(name: Str) -> Title? { Title { level: :subheading, cells: [name] } }
fn section_after(titles: [Title?]) -> Section { carry_down(titles)[titles.size - 1] }

expect section_after([none]) == Section {}

test "a new heading clears the subheading" {
  expect section_after([heading("North"), subheading("Bolts"), heading("South"), none])
    == Section { heading: 2 }
}

test "a heading that's repeated on a new page changes nothing" {
  again = each(
    heading("01 North"),
    continued("01 North"),
    continued("01"),
    continued("01 North-"),
    continued("01 - North"),
    heading("01 CONTINUED North"),
  )
  expect section_after([heading("01 North"), subheading("Bolts"), again, none])
    == Section { heading: 0, subheading: 1 }
}

test "another heading is new, even if it says that it's continued" {
  expect section_after([heading("10 North"), each(continued("1"), heading("10"))])
    == Section { heading: 1 }
}

test "a heading is only a repeat if each of its cells is the same" (cells: List<(u8, u8)>) {
  earlier = Title {
    level: each(Level.heading, Level.subheading),
    cells: cells.map(cell => "{cell.0}"),
  }

  for changed, (was, now) in cells {
    var later = earlier
    later.cells[changed] = "{now}"
    for is_continued in [false, true] {
      later.is_continued = is_continued
      expect (section_after([earlier, later]) == section_after([earlier])) == (was == now)
    }
  }
}

fn plain(text: Str) -> Text { without_continued(Line(text)).text }

test "the marker is taken off a heading" {
  expect plain("DEPOT (OLD)" + each(" (CONTINUED)", " - cont'd", "(Cont.)", "  ** CONTINUED **"))
    == "DEPOT (OLD)"
}

expect plain("É (CONT)  BAY: 4") == "É         BAY: 4"
expect plain("ACCT 12 (CONT)  -500.00") == "ACCT 12         -500.00"
expect plain("PARTS DISCONTINUED") == "PARTS DISCONTINUED"
expect plain("PEST CONT") == "PEST CONT"
expect plain("  (CONTINUED)") == "  (CONTINUED)"

test "the rest of a heading stays where it was printed" (code: u16, bay: u16, gap: u8) {
  marker = each("(CONTINUED)", "- CONT'D", "(CONTINUED FROM PAGE 12)")
  (before, after) = ("DÉPÔT {code} ", "{" ".repeat(Int(gap) + 2)}BAY: {bay}")
  expect plain(before + marker + after) == before + " ".repeat(marker.size) + after
}

test "a heading that doesn't say CONT is left alone" (text: Text) {
  line = Line(text)
  if not line.text.upper_ascii().contains("CONT") { expect without_continued(line) == line }
}

table Phrase | text: Str {
  name       | "NORTH"
  grade      | "A-"
  starred    | "*NEW*"
  debit      | "-500.00"
  credit     | "500.00-"
  gauge      | ".50"
  remark     | "(OLD)"
  care       | "CONTINUED CARE"
  last_year  | "CONTINUED FROM LAST YEAR"
  code       | "CONTD1"
}

test "a heading loses its marker, and nothing else" (left: List<Phrase>, right: List<Phrase>) {
  before = "CLASS:" + left.map(phrase => " {phrase.text}").join("")
  after = right.map(phrase => " {phrase.text}").join("")
  markers: List<Text> = [
    "", " (CONTINUED)", "(CONT)", "   (CONT'D)  ", " [CONTINUED]", " - CONTINUED ", ", CONTD. ",
    " ** CONTINUED **", " ( CONTINUED )", " (CONTINUED FROM PAGE 2)", " CONTINUED FROM PAGE 2 ",
  ]
  for marker in markers {
    expect plain(before + marker + after) == (before + " ".repeat(marker.size) + after).trim_end()
  }
}

table Scrap | text: Str {
  space     | " "
  letter    | "é"
  dash      | "-"
  comma     | ","
  point     | "."
  opening   | "("
  closing   | ")"
  short     | "CONT"
  long      | "Continued"
  source    | " FROM PAGE"
}

test "taking off a marker moves nothing, however it's printed" (scraps: List<Scrap>) {
  line = Line(scraps.map(scrap => scrap.text).join(""))
  found = without_continued(line)
  expect found.is_blank() == line.is_blank()
  for at, c in found.chars { expect c == ' ' or c == line.chars[at] }
}
