// A sign that's printed far from its digits is guessed into a column of its own. It may also be a
// dash that stands for "none", so only the clerk can say whether it belongs to a figure.
import ./currency
import ./extraction { Extraction }
import ./printout { Line }
import ./recipe { Band }

// If a column of the details or the second lines holds nothing but signs, currency marks and
// blanks, returns the lines that have a sign other than + there.
pub fn bare_lines(lines: [Line], found: Extraction, band: Band, column: Int) -> List<Int> {
  columns = found.layouts.of(band)
  var signed = List<Int>()
  for row in found.rows {
    for at in row.lines {
      if found.bands[at] != band { continue }
      line = lines[at]
      text = line.between(columns.columns[column].start, columns.end_of(column, line.chars.size))
      marks = text.replace("CR", "-").char_list()
      if not marks.all(c => marks_credit(c) or is_neutral(c)) { return [] }
      if marks.any(marks_credit) { signed.push(at) }
    }
  }

  signed
}

fn marks_credit(c: Char) -> Bool { c is '-' | '(' | ')' }
fn is_neutral(c: Char) -> Bool { c is ' ' | '+' or currency.is_any_mark(c) }
