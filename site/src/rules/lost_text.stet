// Finds the headings whose text misses the table, though the clerk never chose to lose it. The
// guess leaves out labels and page numbers, and next month other text may lie in their columns.
import ./extraction { Extraction }
import ./labels { Label }
import ./layout { Layout }
import ./page_number
import ./printout { Line }
import ./recipe { Band }
import ./shape

// The headings that have more than labels and a page number in a column that's left out, unless she
// left it out herself. One that has nothing in the table is listed as empty instead.
pub fn in_column(lines: [Line], found: Extraction, band: Band, column: Int) -> List<Int> {
  layout = found.layouts.of(band)
  if not band.is_heading() or layout.columns[column].kind != :left_out { return [] }

  is_her_choice = match layout.columns[column].left_out_by {
    :clerk => true
    :guess => false
    // The guess never leaves out the text of the headings that she marked.
    :unknown => marked_lines(found, band)
      .all(line => has_text(line, known_labels(found, band), layout, column))
  }

  if is_her_choice { return [] }

  with_text(lines, found, band, layout, column)
    .filter(i => layout.kept_cells(band.as_read(lines[i])).any(cell => not cell.is_empty()))
}

// The headings that have no row, since one with another label follows. Such a pair is two lines of
// one heading, where two with the same label are just an empty group and the next.
pub fn replaced(lines: [Line], found: Extraction) -> List<Int> {
  var lost = List<Int>(), waiting: Int? = none
  for i, line in lines {
    band = found.bands[i] else continue
    if waiting is some(above)
        and found.bands[above] == band
        and colon_label(lines[above]) != colon_label(line) {
      lost.push(above)
    }

    section = found.assembly.sections[i]
    is_new = section.heading == i or section.subheading == i
    waiting = if is_new and not found.layouts.of(band).kept().is_empty() { i } else { none }
  }

  lost
}

fn colon_label(heading: Line) -> Text? {
  label = try labels.opening(heading, shape.phrases_in(heading))
  if label.has_colon() { label.text } else { none }
}

// A band's columns, with one edge moved. Dragging a label's edge over a heading's text leaves that
// out by choice, and dragging it clear of all such text takes the choice back.
pub fn with_edge_moved(
  lines: [Line],
  found: Extraction,
  band: Band,
  column: Int,
  position: Size,
) -> Layout {
  before = found.layouts.of(band)
  var moved = copy before
  moved.move_edge(column, position)
  if not band.is_heading() or moved == before { return moved }

  for side in [column - 1, column] {
    if moved.columns[side].kind != :left_out { continue }
    if with_text(lines, found, band, moved, side).is_empty() {
      moved.leave_out(side, :guess)
    } else if with_text(lines, found, band, before, side).is_empty() {
      moved.leave_out(side, :clerk)
    }
  }

  moved
}

fn with_text(
  lines: [Line],
  found: Extraction,
  band: Band,
  layout: Layout,
  column: Int,
) -> List<Int> {
  known = known_labels(found, band)
  List
    .filled_by(lines.size, i => Int(i))
    .filter(i => found.bands[i] == band and has_text(band.as_read(lines[i]), known, layout, column))
}

fn marked_lines(found: Extraction, band: Band) -> List<Line> {
  found.examples
    .filter(example => example.role == band.role)
    .map(example => band.as_read(Line(example.text)))
}

// A label with no colon is only known from the first mark, since the ANNEX of a later "ANNEX 1" is
// all that tells it from "AISLE 1".
fn known_labels(found: Extraction, band: Band) -> List<Text> {
  marked_lines(found, band).first_items(1).flat_map(labels_of).map(label => copy label.text)
}

// The PAGE of a page number isn't one of them.
fn labels_of(heading: Line) -> List<Label> { labels.all_in(page_number.removed_from(heading)) }

// Whether a heading prints more than labels and a page number in a column.
fn has_text(heading: Line, known: [Text], layout: Layout, column: Int) -> Bool {
  // Most headings have just their label there, and are quickly settled.
  if known.has(layout.cells(heading)[column]) { return false }

  // A name may run up to a label that's known, and isn't part of it.
  others = labels_of(heading)
    .filter(own => own.has_colon() and not known.any(label => own.text.contains(label)))
    .map(own => copy own.text)
  var rest = copy heading.text
  for label in known + others {
    (before, some(after)) = rest.cut_text(label) else continue
    rest = before + " ".repeat(label.char_count()) + after
  }

  not page_number.removed_from(Line(layout.cells(Line(rest))[column])).is_blank()
}
