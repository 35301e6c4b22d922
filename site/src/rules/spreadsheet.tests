import ./helpers { columns_at, extract_details }
import ./printout

// The report has a column of items, and then one of numbers.
fn item_table(report: Str) -> Extraction {
  var columns = columns_at([8], [1])
  columns.rename(0, "Item")
  extract_details(printout.read_lines(report), columns)
}

test "a spreadsheet can add the amounts, and neither runs nor changes the text" {
  file = to_csv(item_table("""
    007     1,200.50-
    =A1     (0.0125)
    CAFÉ 6" *****
    """))
  expect file.starts_with("\u{feff}")
  expect csv.rows(file, ',')
    == [["Item", "Column 2"], ["'007", "-1200.50"], ["'=A1", "-0.0125"], [`CAFÉ 6"`, "*****"]]
}

const pieces: List<Text> = [
  "007", "12E3", "1-2", "8.00", "A", "true", "=", "@", "+", "-", "'", "\"", ",", ";", " ", "\t",
]

type Piece = Int where 0 <= it < pieces.size

fn text_of(chosen: [Piece]) -> Text { chosen.map(piece => copy pieces[piece]).join("") }

test "Copy and the CSV give the same cells" (
  name: List<Piece>,
  rows: List<(List<Piece>, List<Piece>)>,
) {
  printed = rows.map(((item, value)) => text_of(item).first_bytes(8).pad_end(8) + text_of(value))
  var found = item_table("A\n" + printed.join("\n"))
  found.fields[0].name = text_of(name)
  expect csv.rows(to_clipboard(found), '\t') == csv.rows(to_csv(found), ',')
}
