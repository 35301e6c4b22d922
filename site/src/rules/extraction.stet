// Puts a report through a recipe, and gives the table.
import ./amount { Amount }
import ./assembly { Assembly, assemble }
import ./classify { Verdict }
import ./headings { Level, Title, without_continued }
import ./layout { Layout }
import ./printout { Line, is_letter }
import ./recipe { Band, Layouts, Recipe, band_of }
import ./records

// A column of the table, and the column of the report that it comes from.
pub data Field { name: Text, is_number: Bool, band: Band, column: Int }

// `amount` is none unless the cell is in a column of numbers, and reads as one.
pub data Cell { text: Text, amount: Amount? }

// `lines` are the detail and then its wraps. There's a cell for each field.
pub data Row { lines: List<Int>, cells: List<Cell> }

pub data Extraction {
  verdicts: List<Verdict>,
  layouts: Layouts,
  assembly: Assembly,
  fields: List<Field>,
  rows: List<Row>,
}

pub fn extract(lines: [Line], recipe: Recipe) -> Extraction {
  // The verdicts are those of these lines, under this recipe.
  claim result.verdicts == classify.classify(lines, recipe.examples)
  claim result.verdicts.size == lines.size
    and every i, line in lines { classify.is_fair(result.verdicts[i], line, recipe.examples) }

  claim result.layouts == Layouts(recipe, lines, result.verdicts)

  // The assembly is that of these verdicts.
  claim assembly.accounts_for_every_line(result.assembly, result.verdicts)
  claim assembly.keeps_records_whole(result.assembly, result.verdicts)
  claim assembly.keeps_records_apart(result.assembly, result.verdicts)
  claim records.are_in_order(result.assembly.records)
  claim headings.are_carried_down(
    result.assembly.sections,
    titles_of(lines, result.verdicts, result.layouts),
  )

  // Each record is one row.
  claim result.rows.map(row => row.lines) == result.assembly.records.values()

  verdicts = classify.classify(lines, recipe.examples)
  layouts = Layouts(recipe, lines, verdicts)
  titles = titles_of(lines, verdicts, layouts)
  assembled = assemble(verdicts, titles)
  fields = layouts.bands.flat_map(band => fields_of(band, layouts.of(band)))
  rows = assembled.records.values().map(record => {
    section = assembled.sections[record[0]]
    texts = layouts.bands.flat_map(band => match band {
      :heading => carried(section.heading, titles, layouts.of(band))
      :subheading => carried(section.subheading, titles, layouts.of(band))
      :detail => rejoined(record, lines, layouts.of(band))
    })

    Row { lines: record, cells: List.filled_by(fields.size, i => cell_of(texts[i], fields[i])) }
  })

  Extraction { verdicts, layouts, assembly: assembled, fields, rows }
}

fn fields_of(band: Band, layout: Layout) -> List<Field> {
  layout.kept().map(column => Field {
    name: column_name(band, layout, column),
    is_number: layout.columns[column].kind == :number,
    band,
    column,
  })
}

pub fn column_name(band: Band, layout: Layout, column: Int) -> Text {
  given = layout.columns[column].name.trim()
  if not given.is_empty() { return given }

  if band == :detail { "Column {column + 1}" } else { "{band.role.label} {column + 1}" }
}

fn titles_of(lines: [Line], verdicts: [Verdict], layouts: Layouts) -> List<Title?> {
  require verdicts.size == lines.size
  claim result.size == lines.size and every i, title in result {
    (title?.level == some(:heading)) == (verdicts[i] is :known(:heading, _))
      and (title?.level == some(:subheading)) == (verdicts[i] is :known(:subheading, _))
  }

  List.filled_by(lines.size, i => title_of(lines[i], verdicts[i], layouts))
}

fn title_of(line: Line, verdict: Verdict, layouts: Layouts) -> Title? {
  band = try band_of(verdict)
  level: Level = match band {
    :heading => :heading
    :subheading => :subheading
    :detail => return none
  }

  plain = without_continued(line)
  cells = kept_cells(plain, layouts.of(band)).map(cell => cell.words().list().join(" "))
  Title { level, cells, is_continued: plain.text != line.text }
}

pub fn kept_cells(line: Line, layout: Layout) -> List<Text> {
  cells = layout.cells(line)
  layout.kept().map(column => copy cells[column])
}

fn carried(heading_line: Int?, titles: [Title?], layout: Layout) -> List<Text> {
  if heading_line is some(at) and titles[at] is some(title) { return title.cells }

  List.filled(layout.kept().size, "")
}

fn rejoined(record: [Int], lines: [Line], layout: Layout) -> List<Text> {
  var cells = kept_cells(lines[record[0]], layout)
  for wrap in record[1..] {
    for column, piece in kept_cells(lines[wrap], layout) { rejoin(edit cells[column], piece) }
  }

  cells
}

// A line may break at a space or after a hyphen, as in "HOT-" and "DIPPED".
fn rejoin(edit text: Text, piece: Str) {
  if piece.is_empty() { return }
  is_hyphenated = text.char_list().last_items(2) is [before, '-'] and is_letter(before)
  if not text.is_empty() and not is_hyphenated { text.add(" ") }
  text.add(piece)
}

fn cell_of(text: Str, field: Field) -> Cell {
  Cell { text, amount: if field.is_number { amount.parse(text) } else { none } }
}

pub fn sum_of(rows: [Row], field: Int) -> Amount {
  var sum = amount.zero
  for row in rows {
    if row.cells[field].amount is some(value) { sum = sum.plus(value) }
  }

  sum
}

// How many rows start above a line, which is also the position of a row that starts on it.
pub fn Extraction.rows_above(self, line: Int) -> Int {
  @rows.partition_point(row => row.lines[0] < line)
}

pub fn Extraction.crosses_page(self, row: Row) -> Bool {
  @verdicts[row.lines[0]..row.lines[row.lines.size - 1]].any(
    verdict => verdict is :known(:header | :footer, _)
  )
}

// Where a row came from, as in "21–23, 33".
pub fn Row.line_numbers(self) -> Text {
  var runs = List<Text>(), first = @lines[0]
  for i, line in @lines {
    next = @lines.get(i + 1)
    if next == line + 1 { continue }
    runs.push(if first == line { "{line + 1}" } else { "{first + 1}–{line + 1}" })
    first = next else break
  }

  runs.join(", ")
}
