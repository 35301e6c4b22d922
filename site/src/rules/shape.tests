fn shape(text: Str) -> Shape { Shape(Line(text)) }

test "phrases are parted by two spaces" {
  found = shape("  HB-10  HEX BOLT   1,200  4.50CR  ***")
  expect found.indent == 2
  expect found.phrases.map(phrase => phrase[0].texture)
    == [:code, :letters, :number, :number, :rule]
}

test "text lines up on the left, and numbers by their last digit" {
  bolt = shape("HB-10  HEX BOLT   1,200")
  expect shape("N-2    NUT            5-").alignment_with(bolt) == 100
  expect shape("N-2    NUT           5").alignment_with(bolt) == 66
  expect shape("-----  --------   -----").alignment_with(bolt) == 0
}

test "dates and page numbers are no part of the wording" {
  january = shape("STOCK AT 31 JANUARY 2027   PAGE 9")
  expect january.shared_wording(shape("Stock at 28 Feb 2027   Page 10")) == 100
  expect shape("- 9 -").shared_wording(shape("- 10 -")) == 100
  expect shape("-----").shared_wording(shape("=====")) == 0
}

expect shape("  SUB-TOTAL:    12").says_total()
expect not shape("  12 PIECES IN TOTAL").says_total()
