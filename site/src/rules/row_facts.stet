// What the views say about the table's rows. Neither the table nor its problems depend on it.
import ./amount { Amount }
import ./extraction { Extraction, Row }

pub fn sum_of(rows: [Row], field: Int) -> Amount {
  var sum = amount.zero
  for row in rows {
    if row.cells[field].amount is some(value) { sum = sum.plus(value) }
  }

  sum
}

// The details that have no second line.
pub fn without_second_line(found: Extraction) -> List<Int> {
  found.rows.filter_map(row => if found.second_line_of(row) is none { row.lines[0] } else { none })
}

pub fn crosses_page(found: Extraction, row: Row) -> Bool {
  found.verdicts[row.lines[0]..row.lines[row.lines.size - 1]].any(
    verdict => verdict is :known(:header | :footer, _)
  )
}

// Where a row came from, as in "21–23, 33".
pub fn line_numbers(row: Row) -> Text {
  var runs = List<Text>(), first = row.lines[0]
  for i, line in row.lines {
    next = row.lines.get(i + 1)
    if next == line + 1 { continue }
    runs.push(if first == line { "{line + 1}" } else { "{first + 1}–{line + 1}" })
    first = next else break
  }

  runs.join(", ")
}
