// Fills the empty cells of the Fill down columns, for reports that print an item once over its
// lots.
import ./classify { Verdict }
import ./extraction { Cell, Extraction, Field, Row }
import ./headings { Section }

pub fn fill_down(
  take rows: List<Row>,
  fields: [Field],
  verdicts: [Verdict],
  sections: [Section],
) -> List<Row> {
  proved require every row in rows {
    every cell in row.cells { not cell.is_filled }
  }

  claim result.size == rows.size and every at, row in rows { has_same_print(result[at], row) }
  claim are_filled_down(result, fields, verdicts, sections)

  if not fields.any(field => field.fills_down) { return rows }

  var done = List<Row>()
  for at, row in rows {
    if at > 0 and goes_on(rows[at - 1], row, verdicts, sections) {
      done.push(filled_from(done[at - 1], row, fields))
    } else {
      done.push(row)
    }
  }

  done
}

// Filling never replaces printed text, and changes nothing else in a row.
pub spec fn has_same_print(row: Row, before: Row) -> Bool {
  row.lines == before.lines and row.cells.size == before.cells.size and every i, cell in row.cells {
    cell.printed() == before.cells[i].text and cell.amount == before.cells[i].amount
  }
}

// A cell is filled just when it would be and has a row to be filled from, and then has the text of
// the cell above.
pub spec fn are_filled_down(
  rows: [Row],
  fields: [Field],
  verdicts: [Verdict],
  sections: [Section],
) -> Bool {
  every at, row in rows {
    every i, field in fields {
      if would_be_filled(row, fields, field) and has_row_above(rows, at, verdicts, sections) {
        row.cells[i].is_filled and row.cells[i].text == rows[at - 1].cells[i].text
      } else {
        not row.cells[i].is_filled
      }
    }
  }
}

// The row prints nothing in this Fill down column, nor in one further left.
pub spec fn would_be_filled(row: Row, fields: [Field], field: Field) -> Bool {
  field.fills_down and every i, other in fields {
    if other.fills_down and other.column <= field.column { row.cells[i].printed() == "" }
  }
}

// The row before is under the same heading and subheading, with no unrecognized line since.
pub spec fn has_row_above(rows: [Row], at: Int, verdicts: [Verdict], sections: [Section]) -> Bool {
  if at == 0 { return false }
  (above, own) = (rows[at - 1].lines[0], rows[at].lines[0])
  sections[above] == sections[own]
    and every line in above..own { verdicts[line] is not :unlike_any | :torn(_, _) }
}

// The details that have a cell to be filled, and no row above them to fill it from.
pub fn with_nothing_above(found: Extraction) -> List<Int> {
  claim every at, row in found.rows {
    if lacks_row_above(found, at) { result.has(row.lines[0]) }
  }

  var details = List<Int>()
  for at, row in found.rows {
    if not found.fields.any(field => is_to_be_filled(row, found.fields, field)) { continue }
    if at == 0 or not goes_on(found.rows[at - 1], row, found.verdicts, found.assembly.sections) {
      details.push(row.lines[0])
    }
  }

  details
}

pub spec fn lacks_row_above(found: Extraction, at: Int) -> Bool {
  (any field in found.fields { would_be_filled(found.rows[at], found.fields, field) })
    and not has_row_above(found.rows, at, found.verdicts, found.assembly.sections)
}

fn filled_from(above: Row, row: Row, fields: [Field]) -> Row {
  Row {
    lines: row.lines,
    cells: List.filled_by(row.cells.size, i => if is_to_be_filled(row, fields, fields[i]) {
      Cell { ..row.cells[i], text: above.cells[i].text, is_filled: true }
    } else {
      copy row.cells[i]
    }),
  }
}

// Anything printed further left begins a new item, which mustn't get the last one's description.
fn is_to_be_filled(row: Row, fields: [Field], field: Field) -> Bool {
  if not field.fills_down { return false }
  for i, other in fields {
    if other.fills_down and other.column <= field.column and not row.cells[i].printed().is_empty() {
      return false
    }
  }

  true
}

// An unrecognized line may be a new item or a new heading, so it stops the filling as they would.
fn goes_on(above: Row, row: Row, verdicts: [Verdict], sections: [Section]) -> Bool {
  (from, to) = (above.lines[0], row.lines[0])
  sections[from] == sections[to]
    and not verdicts[from..to].any(verdict => verdict.is_unrecognized())
}
