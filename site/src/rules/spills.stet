// A saved recipe's edges stay where they were, so a longer description can run into the numbers
// beside it. Its end may then read as a figure, or as a figure's sign.
import ./currency
import ./cuts
import ./extraction { Extraction, lines_in }
import ./printout { Line, text_of }
import ./shape

// Where a word lies in its column. `point` is where a number's whole part ends.
data Spot { is_number: Bool, start: Int, point: Int, digits_end: Int, end: Int }

// The lines whose text runs over the edge into a column of numbers, and is read as part of an
// amount there. It leaves out cuts and unreadable cells, which are problems already.
pub fn into_numbers(lines: [Line], found: Extraction, field: Int) -> List<Int> {
  (band, column) = (found.fields[field].band, found.fields[field].column)
  layout = found.layouts.of(band)
  if not found.fields[field].is_number or band.is_heading() { return [] }
  if column == 0 or layout.columns[column - 1].kind == :number { return [] }

  (edge, end) = (layout.columns[column].start, layout.end_of(column, Int.max_value()))
  counted = found.rows
    .filter(row => row.cells[field].amount is not none)
    .flat_map(row => lines_in(band, row.lines, found.bands))
  suspects =
    counted.filter(at => runs_over(lines[at], edge) and cuts.in_line(lines[at], [edge]).is_empty())
  if suspects.is_empty() { return [] }

  marked =
    found.examples.filter(example => example.role == band.role).map(example => Line(example.text))
  usual = usual_spots(marked, counted.map(at => lines[at]), edge, end)
  suspects.filter(at => not is_in_place(lines[at], usual, edge, end))
}

// Where a column's words lie when they stand apart. In a column where none does, it's where those
// of the marked lines lie.
data Usual { spots: List<Spot>, stand_apart: Bool }

fn usual_spots(marked: [Line], printed: [Line], edge: Int, end: Int) -> Usual {
  apart = (marked + printed)
    .filter(line => not runs_over(line, edge))
    .flat_map(line => spots_in(line, edge, end))
  if not apart.is_empty() {
    return Usual { spots: Set.of(apart).keys(), stand_apart: true }
  }

  Usual { spots: marked.flat_map(line => spots_in(line, edge, end)), stand_apart: false }
}

// Whether what follows the edge is the column's own, and not the end of the text before it.
fn is_in_place(line: Line, usual: Usual, edge: Int, end: Int) -> Bool {
  if line.at(edge) == '-' and line.at(edge - 1) != ' ' { return false }
  first = spots_in(line, edge, end).first() else return true

  // Figures that stand apart and are all of one length don't show that they're flush left.
  is_flush_left = usual.spots.all(spot => spot.start == first.start)
    and (usual.spots.size > 1 or not usual.stand_apart)
  is_flush_left or usual.spots.any(spot => first.lines_up_with(spot))
}

// Whether there's print on both sides of an edge, with one space between at most.
fn runs_over(line: Line, edge: Int) -> Bool {
  (line.at(edge - 1) != ' ' and line.at(edge + 1) != ' ')
    or (line.at(edge) != ' ' and (line.at(edge - 1) != ' ' or line.at(edge - 2) != ' '))
}

// A credit's sign may follow the place where figures end, or push its digits left.
fn Spot.lines_up_with(self, usual: Spot) -> Bool {
  if not @is_number or not usual.is_number {
    return @is_number == usual.is_number and @start == usual.start
  }

  @point == usual.point or @digits_end == usual.digits_end or @end == usual.digits_end
}

// A currency mark changes no amount, so it may stand anywhere.
fn spots_in(line: Line, edge: Int, end: Int) -> List<Spot> {
  piece = Line(text_of(line.chars[min(edge, line.chars.size)..min(end, line.chars.size)]))
  shape.words_of(piece)
    .filter(word => not piece.chars[word.start..word.end].all(currency.is_any_mark))
    .map(word => Spot {
      is_number: word.texture == :number,
      start: word.start,
      point: piece.chars[word.start..word.end].find('.').map(at => word.start + at)
        else word.digits_end,
      digits_end: word.digits_end,
      end: word.end,
    })
}
