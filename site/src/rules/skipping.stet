// Leaves out of the table the rows that are zero in each column that's ticked Skip zeros.
import ./extraction { Extraction, Field, Row }
import ./layout { Kind }
import ./recipe { Band }

// Whether a column has the box.
pub fn is_offered(band: Band, kind: Kind) -> Bool { kind == :number and not band.is_heading() }

// The rows of the table, the CSV and Copy.
pub fn table_rows(found: Extraction) -> List<Row> {
  // Just the rows of zeros are skipped, and the others keep their order.
  claim result == found.rows.filter(row => not is_zero_where_ticked(row, found.fields))
  claim if every field in found.fields { not field.skips_zeros } { result == found.rows }

  // No stock is lost: a ticked column adds up to what it did.
  claim every i, field in found.fields {
    if field.skips_zeros {
      result.sum(row => stock_in(row, i)) == found.rows.sum(row => stock_in(row, i))
    }
  }

  // Nor is a row that she'd have to look at, with a credit, a blank or text in a ticked column.
  claim every row in found.rows {
    every i, field in found.fields {
      if field.skips_zeros and (row.cells.get(i)?.amount is none or stock_in(row, i) != 0) {
        result.has(row)
      }
    }
  }

  found.rows.filter(row => not is_skipped(row, found.fields))
}

// The details whose rows are skipped.
pub fn skipped_lines(found: Extraction) -> List<Int> {
  // No row vanishes silently, and none that stays is said to be skipped.
  claim result
    == found.rows.filter(row => is_zero_where_ticked(row, found.fields)).map(row => row.lines[0])

  found.rows.filter_map(row => if is_skipped(row, found.fields) { row.lines[0] } else { none })
}

pub fn is_skipped(row: Row, fields: [Field]) -> Bool {
  claim result == is_zero_where_ticked(row, fields)

  for i, field in fields {
    if field.skips_zeros and row.cells[i].amount?.millionths != 0 { return false }
  }

  fields.any(field => field.skips_zeros)
}

// Some column is ticked, and the row is zero in each one that is.
pub spec fn is_zero_where_ticked(row: Row, fields: [Field]) -> Bool {
  (any field in fields { field.skips_zeros }) and every i, field in fields {
    if field.skips_zeros {
      row.cells.get(i) is some(cell) and cell.amount is some(value) and value.millionths == 0
    }
  }
}

spec fn stock_in(row: Row, field: Int) -> Int {
  if row.cells.get(field) is some(cell) and cell.amount is some(value) {
    Int(value.millionths)
  } else {
    0
  }
}
