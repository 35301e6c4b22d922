// The table as it leaves the page: every row, in the report's order.
import csv
import ./extraction { Extraction }

// The first row has the columns' names. Amounts are written so that a spreadsheet can add them.
pub fn grid(found: Extraction) -> List<List<Text>> {
  claim result.size == found.rows.size + 1

  var rows: List<List<Text>> = [found.fields.map(field => copy field.name)]
  for row in found.rows {
    rows.push(row.cells.map(cell => cell.amount?.plain() else copy cell.text))
  }

  rows
}

// Excel needs the byte-order mark to read anything but ASCII.
pub fn to_csv(found: Extraction) -> Text {
  var sheet = csv.Writer.for_people(',', found.fields.map(field => if field.is_number {
    :general
  } else {
    :words
  }))

  for row in grid(found) { sheet.write_row(row) }

  "\u{feff}{sheet.take_text()}"
}
