// What the edge cuts, in a line that has a bar where the edge is.
fn cut_at_bar(drawn: Str) -> Through? {
  edge = drawn.char_list().find('|') else panic("the line has no bar")
  in_line(Line(drawn.replace("|", "")), [edge]).first()?.through
}

test "an edge anywhere inside a number is flagged" {
  number = each(
    "1,234.50",
    "1.234,50",
    "-12",
    "12-",
    "(1,200.00)",
    "$45",
    "-$5",
    "-.5",
    "12.00CR",
    "15%",
    "3/8",
    "2027-01-31",
    "€9",
  )
  line = Line("QTY {number} EA")
  every_edge = List.filled_by(30, i => Int(i))
  flagged = in_line(line, every_edge).filter(cut => cut.through == :number).map(cut => cut.edge)
  expect flagged == every_edge[5..4 + number.char_count()]
}

test "an edge beside a number isn't flagged" {
  expect cut_at_bar(each("12| 34", "12 |34", "|12", "12|", "12|EA", "HB-|1001", "12|, 34", "NO.|5"))
    is none
}

expect cut_at_bar("WASH|ER") == :word
expect cut_at_bar("CAF|É") == :word

test "an edge between a credit and a sign that stands off from it is flagged" {
  expect cut_at_bar(each("12| CR", "12 |CR", "12 C|R", "12 |-", "-| 12", "-|$.50", "12.|-"))
    == :number
}
