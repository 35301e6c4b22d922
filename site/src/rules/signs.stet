// A sign that's printed far from its digits is guessed into a column of its own. It may also be a
// dash that stands for "none", so only the clerk can say whether it belongs to a figure.
import unicode
import ./amount
import ./extraction { Extraction, lines_in }
import ./layout { Layout }
import ./printout { Line }
import ./recipe { Band }
import ./rejoining { rejoined }

// If a column of the details or the second lines holds nothing but signs, currency marks and
// blanks, returns the lines that have a sign other than + there.
pub fn bare_lines(lines: [Line], found: Extraction, band: Band, column: Int) -> List<Int> {
  columns = found.layouts.of(band)
  var signed = List<Int>()
  for row in found.rows {
    for at in row.lines {
      if found.bands[at] != band { continue }
      line = lines[at]
      text = line.between(columns.columns[column].start, columns.end_of(column, line.chars.size))
      marks = text.replace("CR", "-").char_list()
      if not marks.all(c => marks_credit(c) or is_neutral(c)) { return [] }
      if marks.any(marks_credit) { signed.push(at) }
    }
  }

  signed
}

fn marks_credit(c: Char) -> Bool { c is '-' | '(' | ')' }
fn is_neutral(c: Char) -> Bool { c is ' ' | '+' or unicode.category(c) == :currency_symbol }

// A band's columns, with `column` joined to the one on its left. Bare signs take the name of the
// column that they join, and make it one of numbers if all its cells then read as amounts.
pub fn without_edge(lines: [Line], found: Extraction, band: Band, column: Int) -> Layout {
  apart = found.layouts.of(band)
  var joined = copy apart
  joined.remove_edge(column)
  if band.is_heading() or joined == apart { return joined }

  left = column - 1
  signs = [left, column].first_where(side => not bare_lines(lines, found, band, side).is_empty())
    else return joined
  name = apart.columns[if signs == left { column } else { left }].name
  if not name.is_blank() { joined.rename(left, name) }

  place = joined.kept().find(left) else return joined
  cells = found.rows.map(
    row => copy rejoined(lines_in(band, row.lines, found.bands), lines, joined)[place]
  )
  if cells.all(cell => cell.is_empty() or amount.parse(cell) is not none) {
    joined.set_kind(left, :number)
  }

  joined
}
