// The table as it leaves the page: every row that isn't skipped, in the report's order.
import csv
import ./extraction { Cell, Extraction }
import ./skipping { table_rows }

// The first row has the columns' names. Amounts are written so that a spreadsheet can add them.
pub fn grid(found: Extraction) -> List<List<Text>> {
  claim result.size == table_rows(found).size + 1
  claim result[0] == found.fields.map(field => field.name)
  claim every i, row in table_rows(found) { are_written(result[i + 1], row.cells) }

  var rows: List<List<Text>> = [found.fields.map(field => copy field.name)]
  for row in table_rows(found) {
    rows.push(row.cells.map(cell => cell.amount?.plain() else copy cell.text))
  }

  rows
}

pub spec fn are_written(texts: [Text], cells: [Cell]) -> Bool {
  texts.size == cells.size and every i, cell in cells {
    if cell.amount is some(value) { texts[i] == value.plain() } else { texts[i] == cell.text }
  }
}

// Excel needs the byte-order mark to read anything but ASCII.
pub fn to_csv(found: Extraction) -> Text {
  // A reader of the file gets back the grid, but for the marks that keep a cell from being run.
  claim if every row in grid(found) { row.size > 0 } {
    reads_back(csv.rows(result, ','), grid(found))
  }

  "\u{feff}{separated(found, ',')}"
}

// A spreadsheet has tabs between the cells that it pastes.
pub fn to_clipboard(found: Extraction) -> Text {
  claim if every row in grid(found) { row.size > 0 } {
    reads_back(csv.rows(result, '\t'), grid(found))
  }

  separated(found, '\t')
}

fn separated(found: Extraction, separator: csv.Separator) -> Text {
  claim if every row in grid(found) { row.size > 0 } {
    reads_back(csv.rows(result, separator), grid(found)) and not result.starts_with("\u{feff}")
  }

  var sheet = csv.Writer.for_people(separator, found.fields.map(field => if field.is_number {
    :general
  } else {
    :words
  }))

  rows = grid(found)
  spec has_columns = every row in rows { row.size > 0 }
  for at, row in rows {
    invariant sheet.escapes_formulas() and sheet.separator_byte() == separator

    // What's written so far is the CSV of the rows so far.
    invariant if has_columns {
      csv.is_written_table(sheet.pending_text(), rows[..at], separator, true)
    }

    spec before = sheet.pending_text()
    sheet.write_row(row)
    prove if has_columns {
      csv.is_written_table(sheet.pending_text(), rows[..at + 1], separator, true)
    } by {
      csv.written_table_grows(sheet.pending_text(), before, rows, at, sheet)
    }
  }

  proof {
    if has_columns {
      csv.written_table_reads_back(sheet.pending_text(), rows, separator, true)
    }
  }

  sheet.take_text()
}

pub spec fn reads_back(found: [List<Text>], written: [List<Text>]) -> Bool {
  found.size == written.size and every i, row in written {
    found[i].size == row.size
      and every j, cell in row { csv.reads_back_as(found[i][j], cell, true) }
  }
}
