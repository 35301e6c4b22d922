// Fills the empty cells of the Fill down columns, for reports that print an item once over its
// lots.
import ./classify { Verdict }
import ./extraction { Cell, Extraction, Field, Row }
import ./headings { Section }

pub fn fill_down(
  take rows: List<Row>,
  fields: [Field],
  verdicts: [Verdict],
  sections: [Section],
) -> List<Row> {
  proved require every row in rows {
    row.cells.size == fields.size and every cell in row.cells { not cell.is_filled }
  }

  claim result.size == rows.size and every at, row in rows { has_same_print(result[at], row) }
  claim are_filled_down(result, fields, verdicts, sections)
  claim stays_under_its_heading(result, fields, sections)

  if not fields.any(field => field.fills_down) { return rows }

  var done = List<Row>()
  for at, row in rows {
    invariant done.size == at and every k in 0..at { has_same_print(done[k], rows[k]) }
    invariant are_filled_down(done, fields, verdicts, sections)

    if at > 0 and goes_on(rows[at - 1], row, verdicts, sections) {
      done.push(filled_from(done[at - 1], row, fields))
    } else {
      done.push(row)
    }
  }

  done
}

// Filling never replaces printed text, and changes nothing else in a row.
pub spec fn has_same_print(row: Row, before: Row) -> Bool {
  row.lines == before.lines and row.cells.size == before.cells.size and every i, cell in row.cells {
    cell.printed() == before.cells[i].text and cell.amount == before.cells[i].amount
  }
}

// A cell is filled just when it would be and has a row to be filled from, and then has the text of
// the cell above.
pub spec fn are_filled_down(
  rows: [Row],
  fields: [Field],
  verdicts: [Verdict],
  sections: [Section],
) -> Bool {
  every at, row in rows {
    every i, field in fields {
      if would_be_filled(row, fields, field) and has_row_above(rows, at, verdicts, sections) {
        row.cells[i].is_filled and row.cells[i].text == rows[at - 1].cells[i].text
      } else {
        not row.cells[i].is_filled
      }
    }
  }
}

// No item's text gets into another warehouse: whatever is filled was printed in that column, by an
// earlier row under the same heading and subheading.
pub spec fn stays_under_its_heading(rows: [Row], fields: [Field], sections: [Section]) -> Bool {
  every at, row in rows {
    every i in 0..fields.size {
      if row.cells[i].is_filled {
        any source in 0..at {
          not rows[source].cells[i].is_filled
            and rows[source].cells[i].text == row.cells[i].text
            and section_of(rows[source], sections) == section_of(row, sections)
        }
      }
    }
  }
}

// The row prints nothing in this Fill down column, nor in one further left.
pub spec fn would_be_filled(row: Row, fields: [Field], field: Field) -> Bool {
  field.fills_down and every i, other in fields {
    if other.fills_down and other.column <= field.column {
      row.cells.get(i) is some(cell) and cell.printed() == ""
    }
  }
}

// The row before is under the same heading and subheading, with no unrecognized line since.
pub spec fn has_row_above(rows: [Row], at: Int, verdicts: [Verdict], sections: [Section]) -> Bool {
  at > 0
    and rows[at - 1].lines.first() is some(above)
    and rows[at].lines.first() is some(own)
    and section_of(rows[at - 1], sections) == section_of(rows[at], sections)
    and every line in above..own { verdicts.get(line) is not some(:unlike_any | :torn(_, _)) }
}

spec fn section_of(row: Row, sections: [Section]) -> Section? {
  detail = row.lines.first() else return none
  if 0 <= detail < sections.size { some(sections[detail]) } else { none }
}

// The details that have a cell to be filled, and no row above them to fill it from.
pub fn with_nothing_above(found: Extraction) -> List<Int> {
  claim every at, row in found.rows {
    if lacks_row_above(found, at) { row.lines.first() is some(detail) and result.has(detail) }
  }

  var details = List<Int>()
  for at, row in found.rows {
    if not found.fields.any(field => is_to_be_filled(row, found.fields, field)) { continue }
    if at == 0 or not goes_on(found.rows[at - 1], row, found.verdicts, found.assembly.sections) {
      details.push(row.lines[0])
    }
  }

  details
}

pub spec fn lacks_row_above(found: Extraction, at: Int) -> Bool {
  (any field in found.fields { would_be_filled(found.rows[at], found.fields, field) })
    and not has_row_above(found.rows, at, found.verdicts, found.assembly.sections)
}

fn filled_from(above: Row, row: Row, fields: [Field]) -> Row {
  Row {
    lines: row.lines,
    cells: List.filled_by(row.cells.size, i => if is_to_be_filled(row, fields, fields[i]) {
      Cell { ..row.cells[i], text: above.cells[i].text, is_filled: true }
    } else {
      copy row.cells[i]
    }),
  }
}

// Anything printed further left begins a new item, which mustn't get the last one's description.
fn is_to_be_filled(row: Row, fields: [Field], field: Field) -> Bool {
  claim result == would_be_filled(row, fields, field)

  if not field.fills_down { return false }
  for i, other in fields {
    if other.fills_down and other.column <= field.column and not row.cells[i].printed().is_empty() {
      return false
    }
  }

  true
}

// An unrecognized line may be a new item or a new heading, so it stops the filling as they would.
fn goes_on(above: Row, row: Row, verdicts: [Verdict], sections: [Section]) -> Bool {
  (from, to) = (above.lines[0], row.lines[0])
  sections[from] == sections[to]
    and not verdicts[from..to].any(verdict => verdict.is_unrecognized())
}
