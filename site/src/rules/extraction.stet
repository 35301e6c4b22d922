// Puts a report through a recipe, and gives the table.
import ./amount { Amount }
import ./assembly { Assembly, assemble }
import ./classify { Verdict }
import ./filling
import ./headings { Level, Section, Title, without_continued }
import ./ink
import ./layout { Layout }
import ./page_number
import ./printout { Line }
import ./recipe { Band, Layouts, Recipe, are_bands_of, bands_of }
import ./records
import ./rejoining { record_ink, rejoined }
import ./role { Example }
import ./skipping

// A column of the table, and the column of the report that it comes from. `place` is like
// `column`, but doesn't count those that are left out.
pub data Field {
  name: Text,
  is_number: Bool,
  fills_down: Bool,
  skips_zeros: Bool,
  band: Band,
  column: Int,
  place: Int,
}

// `amount` is none unless the cell is in a column of numbers, and reads as one. A filled cell has
// the text of the one above it.
pub data Cell { text: Text, amount: Amount?, is_filled: Bool = false }

// What the cell's own row prints there.
pub fn Cell.printed(self) -> Str {
  if @is_filled { "" } else { @text }
}

// `lines` are the detail and then its second line and wraps. There's a cell for each field.
pub data Row { lines: List<Int>, cells: List<Cell> }

pub data Extraction {
  // The lines that were marked, which may be from an earlier month.
  examples: List<Example>,
  verdicts: List<Verdict>,
  // The band whose edges cut each line.
  bands: List<Band?>,
  layouts: Layouts,
  assembly: Assembly,
  fields: List<Field>,
  // A row for each record, even one that's skipped, since Checks is about the whole report.
  rows: List<Row>,
}

pub fn extract(lines: [Line], recipe: Recipe) -> Extraction {
  // The verdicts are those of these lines, under this recipe.
  claim result.verdicts == classify.classify(lines, recipe.examples)
  claim result.verdicts.size == lines.size
    and every i, line in lines { classify.is_fair(result.verdicts[i], line, recipe.examples) }

  claim are_bands_of(result.bands, result.verdicts)
  claim result.layouts == Layouts(recipe, lines, result.verdicts)

  // The assembly is that of these verdicts.
  claim assembly.accounts_for_every_line(result.assembly, result.verdicts)
  claim assembly.keeps_records_whole(result.assembly, result.verdicts)
  claim assembly.keeps_records_apart(result.assembly, result.verdicts)
  claim assembly.never_mixes_second_lines(result.assembly, result.verdicts)
  claim records.are_in_order(result.assembly.records)
  claim headings.are_carried_down(
    result.assembly.sections,
    titles_of(lines, result.verdicts, result.layouts),
  )

  // Each record is one row.
  claim result.rows.map(row => row.lines) == result.assembly.records.values()

  // Every column that's kept is in the table, and all that's printed under it is in its cells.
  claim are_kept_columns(result.fields, result.layouts)
  claim every row in result.rows {
    row.lines.first() is some(detail)
      and result.assembly.sections.get(detail) is some(section)
      and has_its_print(row, section, result.fields, lines, result.bands, result.layouts)
  }

  // An empty cell of a Fill down column takes the text above it, unless something stops that.
  claim filling.are_filled_down(
    result.rows, result.fields, result.verdicts, result.assembly.sections,
  )
  claim filling.stays_under_its_heading(result.rows, result.fields, result.assembly.sections)

  verdicts = classify.classify(lines, recipe.examples)
  bands = bands_of(verdicts)
  layouts = Layouts(recipe, lines, verdicts)
  titles = titles_of(lines, verdicts, layouts)
  assembled = assemble(verdicts, titles)
  fields = fields_of(layouts)
  printed = assembled.records.values().map(
    record => row_of(record, assembled.sections[record[0]], fields, lines, bands, titles, layouts)
  )
  rows = filling.fill_down(printed, fields, verdicts, assembled.sections)

  Extraction {
    examples: recipe.examples,
    verdicts,
    bands,
    layouts,
    assembly: assembled,
    fields,
    rows,
  }
}

// Each column that isn't left out has a field, and no other has.
pub spec fn are_kept_columns(fields: [Field], layouts: Layouts) -> Bool {
  (every field in fields {
    layouts.bands.has(field.band) and is_kept(field, layouts.of(field.band))
  }) and every band in layouts.bands { has_columns_of(fields, band, layouts.of(band)) }
}

spec fn is_kept(field: Field, layout: Layout) -> Bool {
  layout.kept().get(field.place) == some(field.column)
    and layout.columns.get(field.column) is some(column)
    and column.kind != :left_out
    and field.is_number == (column.kind == :number)
    and field.fills_down == (column.kind == :fill_down and field.band == :detail)
    and field.skips_zeros
      == (column.skips_zeros and column.kind == :number and field.band is :detail | :second_line)
}

spec fn has_columns_of(fields: [Field], band: Band, layout: Layout) -> Bool {
  every i, column in layout.columns {
    column.kind == :left_out or any field in fields { field.band == band and field.column == i }
  }
}

// Each cell has just what's printed under its column, in order, and its amount is read from that.
// So a cell is only filled if nothing is printed there.
pub spec fn has_its_print(
  row: Row,
  section: Section,
  fields: [Field],
  lines: [Line],
  bands: [Band?],
  layouts: Layouts,
) -> Bool {
  row.cells.size == fields.size and every i, field in fields {
    (cell, layout) = (row.cells[i], layouts.of(field.band))
    printed = match field.band {
      :heading => heading_ink(section.heading, lines, layout, field.column)
      :subheading => heading_ink(section.subheading, lines, layout, field.column)
      :detail | :second_line =>
        record_ink(row.lines.filter(at => bands[at] == field.band), lines, layout, field.column)
    }

    ink.of_text(cell.printed()) == printed
      and (field.fills_down or not cell.is_filled)
      and cell.amount == (if field.is_number { amount.parse(cell.text) } else { none })
  }
}

spec fn heading_ink(heading_line: Int?, lines: [Line], layout: Layout, column: Int) -> List<Int> {
  at = heading_line else return []
  line = lines.get(at) else return []
  layout.ink_under(column, without_continued(line))
}

fn fields_of(layouts: Layouts) -> List<Field> {
  claim are_kept_columns(result, layouts)

  layouts.bands.flat_map(band => band_fields(band, layouts.of(band)))
}

fn band_fields(band: Band, layout: Layout) -> List<Field> {
  claim every field in result { field.band == band and is_kept(field, layout) }
  claim has_columns_of(result, band, layout)

  kept = layout.kept()
  List.filled_by(kept.size, place => Field {
    name: column_name(band, layout, kept[place]),
    is_number: layout.columns[kept[place]].kind == :number,
    fills_down: band == :detail and layout.columns[kept[place]].kind == :fill_down,
    skips_zeros: layout.columns[kept[place]].skips_zeros
      and skipping.is_offered(band, layout.columns[kept[place]].kind),
    band,
    column: kept[place],
    place,
  })
}

fn row_of(
  record: [Int],
  section: Section,
  fields: [Field],
  lines: [Line],
  bands: [Band?],
  titles: [Title?],
  layouts: Layouts,
) -> Row {
  proved require every field in fields { is_kept(field, layouts.of(field.band)) }
  proved require if section.heading is some(at) {
    is_titled(at, lines, titles, layouts.of(:heading))
  }

  proved require if section.subheading is some(at) {
    is_titled(at, lines, titles, layouts.of(:subheading))
  }

  claim result.lines == record
  claim every cell in result.cells { not cell.is_filled }
  claim has_its_print(result, section, fields, lines, bands, layouts)

  heading = carried(section.heading, titles, layouts.of(:heading))
  subheading = carried(section.subheading, titles, layouts.of(:subheading))
  detail = rejoined(lines_in(:detail, record, bands), lines, layouts.of(:detail))
  second_line = rejoined(lines_in(:second_line, record, bands), lines, layouts.of(:second_line))
  cells = fields.map(field => match field.band {
    :heading => cell_of(heading[field.place], field)
    :subheading => cell_of(subheading[field.place], field)
    :detail => cell_of(detail[field.place], field)
    :second_line => cell_of(second_line[field.place], field)
  })

  Row { lines: record, cells }
}

// A record's detail or its second line, and then that line's wraps.
pub fn lines_in(band: Band, record: [Int], bands: [Band?]) -> List<Int> {
  record.filter(at => bands[at] == band)
}

// Whether line `at` has a title, which holds what's printed under each column that's kept.
spec fn is_titled(at: Int, lines: [Line], titles: [Title?], layout: Layout) -> Bool {
  0 <= at < titles.size
    and titles[at] is some(title)
    and title.cells.size == layout.kept().size
    and every place, column in layout.kept() {
      ink.of_text(title.cells[place]) == heading_ink(at, lines, layout, column)
    }
}

pub fn column_name(band: Band, layout: Layout, column: Int) -> Text {
  given = layout.columns[column].name.trim()
  if not given.is_empty() { return given }

  if band == :detail { "Column {column + 1}" } else { "{band.role.label} {column + 1}" }
}

fn titles_of(lines: [Line], verdicts: [Verdict], layouts: Layouts) -> List<Title?> {
  require verdicts.size == lines.size
  claim result.size == lines.size and every i, title in result {
    (title?.level == some(:heading)) == (verdicts[i] is :known(:heading, _))
      and (title?.level == some(:subheading)) == (verdicts[i] is :known(:subheading, _))
  }

  claim every i, verdict in verdicts {
    match verdict {
      :known(:heading, _) => is_titled(i, lines, result, layouts.of(:heading))
      :known(:subheading, _) => is_titled(i, lines, result, layouts.of(:subheading))
      else => true
    }
  }

  List.filled_by(lines.size, i => title_of(lines[i], verdicts[i], layouts))
}

fn title_of(line: Line, verdict: Verdict, layouts: Layouts) -> Title? {
  (band, level) = match verdict {
    :known(:heading, _) => (Band.heading, Level.heading)
    :known(:subheading, _) => (Band.subheading, Level.subheading)
    else => return none
  }

  plain = without_continued(line)
  cells = layouts.of(band).kept_cells(plain).map(cell => single_spaced(cell))
  whole = single_spaced(page_number.removed_from(plain).text)
  Title { level, cells, whole, is_continued: plain.text != line.text }
}

fn single_spaced(text: Str) -> Text {
  claim ink.of_text(result) == ink.of_text(text)

  proof ink.survives_squeezing(text)
  text.words().list().join(" ")
}

fn carried(heading_line: Int?, titles: [Title?], layout: Layout) -> List<Text> {
  if heading_line is some(at) and titles[at] is some(title) { return title.cells }

  List.filled(layout.kept().size, "")
}

fn cell_of(text: Str, field: Field) -> Cell {
  Cell { text, amount: if field.is_number { amount.parse(text) } else { none } }
}

// How many rows start above a line, which is also the position of a row that starts on it.
pub fn Extraction.rows_above(self, line: Int) -> Int {
  @rows.partition_point(row => row.lines[0] < line)
}

pub fn Extraction.second_line_of(self, row: Row) -> Int? {
  row.lines.first_where(line => @verdicts[line].role() == :second_line)
}

// The line that Checks links to for one of a row's cells.
pub fn Extraction.source_line(self, row: Row, field: Field) -> Int {
  claim row.lines.has(result)
  claim if field.band == :second_line
      and any line in row.lines { @verdicts.get(line) is some(:known(:second_line, _)) } {
    @verdicts[result] is :known(:second_line, _)
  } else {
    result == row.lines[0]
  }

  if field.band == :second_line and @second_line_of(row) is some(line) {
    line
  } else {
    row.lines[0]
  }
}
