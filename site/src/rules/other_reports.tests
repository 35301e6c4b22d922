// Reports in other styles than the sample's, marked as a clerk would: always the first line that's
// still unrecognized. The letter before each line is the role that it should end up with.
import ./extraction { extract }
import ./printout { Line }
import ./recipe { Recipe }
import ./role { Role }
import ./problems
import ./totals
import ./spreadsheet

table role_for(letter: u8) -> Role? {
  'p'  => :header
  'h'  => :heading
  's'  => :subheading
  'd'  => :detail
  'w'  => :wrap
  't'  => :total
  'f'  => :footer
  'n'  => :note
  else => none
}

// Returns the columns' names, and then the rows.
fn work_through(annotated: Str, most_marks: Int) -> List<Text> {
  roles = annotated.lines().map(line => role_for(line[0]))
  lines = annotated.lines().map(line => Line(line[2..]))
  var marked = Recipe {}
  while extract(lines, marked).verdicts.find_where(verdict => verdict.is_unrecognized())
      is some(i) {
    marked.mark(lines[i].text, roles[i] else panic("a printed line needs a role"))
  }

  found = extract(lines, marked)
  expect found.verdicts.map(verdict => verdict.role()) == roles
  expect marked.examples.size <= most_marks
  expect problems.find(lines, found, totals.check(lines, found)) == []
  spreadsheet.grid(found).map(row => row.join("|"))
}

test "numeric codes, indented wraps, a bare CONT. and a total that's named after its heading" {
  report = """
    p RPT-220  PARTS ON HAND  03-FEB-27  PAGE 1
    p PART   NAME                 QTY    PRICE
    h WHSE 10 LEEDS
    d 004417 GASKET SET FOR        12    14.00
    w          1.6 L ENGINE
    d 004502 FAN BELT           1,300     3.25
    d 010090 WATER PUMP WITH        4   120.00
    p RPT-220  PARTS ON HAND  03-FEB-27  PAGE 2
    p PART   NAME                 QTY    PRICE
    h WHSE 10 LEEDS CONT.
    w          PULLEY
    t WHSE TOTAL: 1,316
    h WHSE 20 HULL
    d 200001 HOSE                  90
    t WHSE TOTAL: 90
    """
  expect work_through(report, 6) == [
    "Whse|Part|Name|Qty|Price",
    "10 LEEDS|004417|GASKET SET FOR 1.6 L ENGINE|12|14.00",
    "10 LEEDS|004502|FAN BELT|1300|3.25",
    "10 LEEDS|010090|WATER PUMP WITH PULLEY|4|120.00",
    "20 HULL|200001|HOSE|90|",
  ]
}

test "a ledger with plain headings, dates and credits" {
  report = """
    p                Aged Debtors at 31 January 2027        Page 1
    p    Date        Ref       Details                      Amount
    p ============================================================
    h Brightwell & Sons
    d    2027-01-04  INV-204   Scaffold hire, week one   $1,240.00
    d    2027-01-19  CN-17     Refund of deposit for       ($85.50)
    f                           - 1 -
    p                Aged Debtors at 31 January 2027        Page 2
    p    Date        Ref       Details                      Amount
    p ============================================================
    h Brightwell & Sons (continued from page 1)
    w                          the mixer
    t                          Account total             $1,154.50
    h Café Müller
    d    2027-01-22  INV-219   Awning                      $310.00
    n    Note: disputed by phone
    t                          Account total               $310.00
    f                           - 2 -
    """
  expect work_through(report, 9) == [
    "Heading 1|Date|Ref|Details|Amount",
    "Brightwell & Sons|2027-01-04|INV-204|Scaffold hire, week one|1240.00",
    "Brightwell & Sons|2027-01-19|CN-17|Refund of deposit for the mixer|-85.50",
    "Café Müller|2027-01-22|INV-219|Awning|310.00",
  ]
}

test "a heading inside the banner, a description that comes first, and page totals" {
  report = """
    h STORE: EAST                        PAGE: 1
    p DESCRIPTION             BIN        COUNT
    d PAPER, A4               B12           40
    d TONER FOR THE LARGE     C3             2
    t PAGE TOTAL                            42
    h STORE: EAST                        PAGE: 2
    p DESCRIPTION             BIN        COUNT
    w PRINTER
    d 3 RING BINDER           A10          115
    t PAGE TOTAL                           115
    """
  expect work_through(report, 5) == [
    "Store|Description|Bin|Count",
    "EAST|PAPER, A4|B12|40",
    "EAST|TONER FOR THE LARGE PRINTER|C3|2",
    "EAST|3 RING BINDER|A10|115",
  ]
}

test "a page total and a running total in the middle of a record" {
  report = """
    p DESCRIPTION             BIN        COUNT
    d PAPER, A4               B12           40
    t PAGE TOTAL                            40
    t RUNNING TOTAL                         40
    p DESCRIPTION             BIN        COUNT
    d TONER FOR THE LARGE     C3             2
    t PAGE TOTAL                             2
    t RUNNING TOTAL                         42
    p DESCRIPTION             BIN        COUNT
    w PRINTER
    """
  expect work_through(report, 4)
    == ["Description|Bin|Count", "PAPER, A4|B12|40", "TONER FOR THE LARGE PRINTER|C3|2"]
}

test "a page total between two rules in the middle of a record" {
  report = """
    p DESCRIPTION             BIN        COUNT
    d PAPER, A4               B12           40
    d TONER FOR THE LARGE     C3             2
    n                                    -----
    t PAGE TOTAL                            42
    n                                    =====
    p DESCRIPTION             BIN        COUNT
    w PRINTER
    """
  expect work_through(report, 6)
    == ["Description|Bin|Count", "PAPER, A4|B12|40", "TONER FOR THE LARGE PRINTER|C3|2"]
}

test "credits with a space before their sign" {
  report = """
    p ITEM  NAME     VALUE
    d A-1   BOLT     40.00
    d A-2   NUT      12.00 {each("CR", "-")}
    """
  expect work_through(report, 2) == ["Item|Name|Value", "A-1|BOLT|40.00", "A-2|NUT|-12.00"]
}

test "headings whose own text is like the marker of a continued one" {
  name = each("GRADE A-", "CONTINUED CARE", "LINES CONTINUED FROM LAST YEAR")
  report = """
    p ITEM  NAME         QTY
    h CLASS: {name}
    d A-1   WING NUT      40
    p ITEM  NAME         QTY
    h CLASS: {name} (CONTINUED)
    w       BRASS
    """
  expect work_through(report, 4)[1..] == ["{name}|A-1|WING NUT BRASS|40"]
}

test "a heading whose page number is padded, as in the sample's banner" {
  report = """
    h DEPOT: NORTH              PAGE   1
    s  CLASS: BOLTS
    d A-1   HEX BOLT      40
    h DEPOT: NORTH              PAGE   2
    w       BRASS
    d A-2   EYE BOLT       5
    """
  expect work_through(report, 4)[1..]
    == ["NORTH|BOLTS|A-1|HEX BOLT BRASS|40", "NORTH|BOLTS|A-2|EYE BOLT|5"]
}

test "a heading that follows its page number" {
  report = """
    h PAGE 1    DEPOT 01 NORTH
    d A-1   HEX BOLT      40
    h PAGE 2    DEPOT 02 SOUTH
    d A-2   EYE BOLT       5
    """
  expect work_through(report, 2)[1..]
    == ["DEPOT 01 NORTH|A-1|HEX BOLT|40", "DEPOT 02 SOUTH|A-2|EYE BOLT|5"]
}
