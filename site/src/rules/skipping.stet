// Leaves out of the table the rows that are zero in each column that's ticked Skip zeros.
import ./extraction { Extraction, Field, Row }
import ./layout { Kind }
import ./recipe { Band }

// Whether a column has the box.
pub fn is_offered(band: Band, kind: Kind) -> Bool { kind == :number and not band.is_heading() }

// The rows of the table, the CSV and Copy.
pub fn table_rows(found: Extraction) -> List<Row> {
  found.rows.filter(row => not is_skipped(row, found.fields))
}

// The details whose rows are skipped.
pub fn skipped_lines(found: Extraction) -> List<Int> {
  found.rows.filter_map(row => if is_skipped(row, found.fields) { row.lines[0] } else { none })
}

pub fn is_skipped(row: Row, fields: [Field]) -> Bool {
  for i, field in fields {
    if field.skips_zeros and row.cells[i].amount?.millionths != 0 { return false }
  }

  fields.any(field => field.skips_zeros)
}
