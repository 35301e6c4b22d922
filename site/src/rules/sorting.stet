// The order in which the table is shown.
import ./extraction { Cell, Row }

pub data Sort { field: Int, is_descending: Bool }

// Clicks on a column go from ascending to descending, and then back to the report's order.
pub fn after_click(sort: Sort?, field: Int) -> Sort? {
  match sort {
    some(by) if by.field == field => if by.is_descending {
      none
    } else {
      Sort { field, is_descending: true }
    }
    else => Sort { field, is_descending: false }
  }
}

pub fn sorted(rows: [Row], sort: Sort?) -> List<Row> {
  claim is_permutation(result, rows)

  by = sort else return rows
  ascending = rows.sorted_by(row => row.cells.get(by.field).map(cell => key_of(cell)) else (0, ""))
  if by.is_descending { ascending.reversed() } else { ascending }
}

fn key_of(cell: Cell) -> (i128, Text) { (cell.amount?.millionths else 0, cell.text.lower_ascii()) }
