// Checks the totals that the report prints against the rows that were extracted. If they agree,
// it's unlikely that a row with a figure in it has been lost or misread.
import ./amount { Amount }
import ./extraction { Extraction, Row, lines_in }
import ./layout { Layout }
import ./printout { Line }
import ./recipe { Band }
import ./shape { Word }

const longest_flag = "***".size

// `sum` is that of the group of rows above that comes nearest to what's printed.
pub data Check { line: Int, field: Int, printed: Amount, sum: Amount }

pub fn Check.agrees(self) -> Bool { @printed.equals(@sum) }

// A figure on a total line, and a column of numbers that it's under. `position` is its last
// digit's.
data Reading { position: Int, field: Int, printed: Amount }

pub fn check(lines: [Line], found: Extraction) -> List<Check> {
  running = List.filled_by(found.fields.size, field => running_sums(found.rows, field))
  var checks = List<Check>(), last_total = 0, last_header = 0
  for line, verdict in found.verdicts {
    if verdict.role() == :header { last_header = line }
    if verdict.role() != :total { continue }

    // A total doesn't say what it's the total of, so each group that ends here is tried.
    section = found.assembly.sections[line]
    starts = [section.subheading else 0, section.heading else 0, last_total, last_header, 0]
    for _, readings in readings_of(lines[line], found).group_by(reading => reading.position) {
      var tries = List<Check>()
      for Reading { field, printed, .. } in readings {
        for (first, end) in groups_of(found, found.fields[field].band, starts, line) {
          sum = running[field][end].minus(running[field][first])
          tries.push(Check { line, field, printed, sum })
        }
      }

      nearest = tries.min_by(tried => tried.sum.minus(tried.printed).millionths.abs())
      checks.push(nearest else panic("there are at least five"))
    }

    last_total = line
  }

  checks
}

// The first row of each group, and the row after its last. If a page breaks between a detail and
// its second line, the second line's figures may be counted on either page.
fn groups_of(found: Extraction, band: Band, starts: [Int], line: Int) -> List<(Int, Int)> {
  by_details = starts.map(start => (found.rows_above(start), found.rows_above(line)))
  if band != :second_line { return by_details }

  by_details + starts.map(start => (rows_ended(found, start), rows_ended(found, line)))
}

// How many rows start above a line, less one whose second line is still to come.
fn rows_ended(found: Extraction, line: Int) -> Int {
  count = found.rows_above(line)
  is_parted =
    count > 0 and found.second_line_of(found.rows[count - 1]) is some(second) and second > line
  if is_parted { count - 1 } else { count }
}

// A figure has two readings if it's under numbers of both the details and the second lines.
fn readings_of(line: Line, found: Extraction) -> List<Reading> {
  found.layouts.bands
    .filter(band => not band.is_heading())
    .flat_map(
      band => figures(line, found.layouts.of(band)).filter_map(((position, printed)) => Reading {
        position,
        field: try number_field_at(found, band, position),
        printed,
      })
    )
}

// The total lines that have no figure under any column of numbers, or have stars in place of one.
pub fn not_fully_checked(lines: [Line], found: Extraction, checks: [Check]) -> List<Int> {
  // Every total line is either checked or said not to be.
  claim every line, verdict in found.verdicts {
    if verdict is :known(:total, _) {
      result.has(line) or any done in checks { done.line == line }
    }
  }

  claim every line in result { found.verdicts.get(line) is some(:known(:total, _)) }

  by_line = checks.group_by(done => done.line)
  last_digits = List.filled_by(found.fields.size, field => last_digit_of(field, lines, found))
  List.filled_by(found.verdicts.size, line => Int(line)).filter(line => {
    if found.verdicts[line].role() != :total { return false }
    if not by_line.has(line) { return true }
    starred_fields(lines[line], found, last_digits)
      .any(field => readings_of(lines[line], found).all(reading => reading.field != field))
  })
}

// Where the rows' figures end in a column of numbers, going by the first of them.
fn last_digit_of(field: Int, lines: [Line], found: Extraction) -> Int? {
  row = try found.rows.first_where(row => row.cells[field].amount is not none)
  band = found.fields[field].band
  if band.is_heading() { return none }

  lines_in(band, row.lines, found.bands)
    .flat_map(line => shape.words_of(lines[line]))
    .filter(word => word.texture == :number)
    .map(word => word.digits_end - 1)
    .first_where(position => number_field_at(found, band, position) == field)
}

// The columns of numbers under which a total has stars that may stand for a figure.
fn starred_fields(line: Line, found: Extraction, last_digits: [Int?]) -> List<Int> {
  var fields = List<Int>()
  for phrase in shape.phrases_in(line) {
    for i, word in phrase {
      if not is_starred(line, word) or frames_label(line, phrase, word) { continue }
      for field, last_digit in last_digits {
        if last_digit is some(at) and word.start <= at < word.end { fields.push(field) }
      }

      // The flag of "TOTAL **" or "14 **" may reach into a column that has no total.
      is_flag = i > 0 and word.end - word.start <= longest_flag
      if is_flag { continue }
      for band in [Band.detail, :second_line] {
        if number_field_at(found, band, word.end - 1) is some(field) { fields.push(field) }
      }
    }
  }

  fields
}

// Whether these are the stars that open a label such as "*** TOTAL ***", or are just like them.
fn frames_label(line: Line, phrase: [Word], stars: Word) -> Bool {
  line.at(stars.start) == '*'
    and line.between(stars.start, stars.end) == line.between(0, phrase[0].end)
    and phrase.any(word => printout.is_letter(line.at(word.start)))
}

// The sum of the rows before each position, and then of them all.
fn running_sums(rows: [Row], field: Int) -> List<Amount> {
  var sums: List<Amount> = [amount.zero]
  for i, row in rows {
    sums.push(sums[i].plus(row.cells[field].amount else amount.zero))
  }

  sums
}

fn number_field_at(found: Extraction, band: Band, position: Int) -> Int? {
  column = found.layouts.of(band).column_at(position)
  found.fields.find_where(
    field => field.is_number and field.band == band and field.column == column
  )
}

// Each figure, with where its last digit is. A total is often wider than its column, so it's read
// whole, and isn't cut at the edges.
fn figures(line: Line, columns: Layout) -> List<(Int, Amount)> {
  by_column =
    shape.phrases_in(line).group_by(phrase => columns.column_at(phrase[phrase.size - 1].end - 1))
  by_column.values().flat_map(phrases => {
    // As in a row, a sign belongs to the figure in its column, however far apart they are.
    words = phrases.flat_map(phrase => phrase.filter(word => not is_starred(line, word)))
    if figure(line, words) is some(whole) { return [whole] }

    phrases.flat_map(phrase => figures_in_phrase(line, phrase))
  })
}

fn figures_in_phrase(line: Line, phrase: [Word]) -> List<(Int, Amount)> {
  words = without_label(line, phrase)
  if figure(line, words) is some(whole) { return [whole] }

  words.filter_map(word => figure(line, [word]))
}

// That's a word such as **, $*,***.**CR or QTY:****, but not *TOTAL*.
fn is_starred(line: Line, word: Word) -> Bool {
  whole = line.between(word.start, word.end)
  text = whole.cut_last(':').1 else whole
  text.has('*') and not text.trim_suffix("CR").char_list().any(printout.is_letter)
}

// The 01 of "TOTAL WAREHOUSE 01" is part of its label, but the 12 of "TOTAL: 12" is a figure.
fn without_label(line: Line, phrase: [Word]) -> List<Word> {
  first = phrase.first_where(word => word.texture == :number) else return []
  if not line.chars[phrase[0].start..first.start].any(printout.is_letter) { return phrase }
  colon = phrase.find_last_where(word => line.at(word.end - 1) == ':') else return []
  phrase[colon + 1..]
}

fn figure(line: Line, words: [Word]) -> (Int, Amount)? {
  digits = try words.last_where(word => word.texture == :number)
  (digits.digits_end - 1, try amount.parse(line.between(words[0].start, words[words.size - 1].end)))
}
