// Finds the headings whose text misses the table, though the clerk never chose to lose it. The
// guess leaves out labels and page numbers, and next month other text may lie in their columns.
import ./extraction { Extraction }
import ./labels { Label }
import ./layout { Layout }
import ./page_number
import ./printout { Line }
import ./recipe { Band }
import ./shape

// The headings that have more than labels and a page number in a column that's left out, unless she
// left it out herself. One that has nothing in the table is in `left_empty` instead.
pub fn in_column(lines: [Line], found: Extraction, band: Band, column: Int) -> List<Int> {
  layout = found.layouts.of(band)
  if not band.is_heading() { return [] }

  is_her_choice = match layout.columns[column].standing() {
    :kept => return []
    :left_out_by_clerk => true
    :left_out_by_guess => false
    // The guess never leaves out the text of the headings that she marked.
    :left_out_in_earlier_version => marked_lines(found, band)
      .all(line => has_text(line, known_labels(found, band), layout, column))
  }

  if is_her_choice { return [] }

  headings_with_text(lines, found, band, layout, column)
    .filter(i => layout.kept_cells(band.as_read(lines[i])).any(cell => not cell.is_empty()))
}

// The headings that have nothing in the table. One that's printed in a new way can fall wholly
// under the label that's left out.
pub fn left_empty(lines: [Line], found: Extraction) -> List<Int> {
  var empty = List<Int>()
  for i, line in lines {
    band = found.bands[i] else continue
    if not band.is_heading() or found.layouts.of(band).kept().is_empty() { continue }
    if found.layouts.of(band).kept_cells(band.as_read(line)).all(cell => cell.is_empty()) {
      empty.push(i)
    }
  }

  empty
}

// The headings that have no row, since one with another label follows. Such a pair is two lines of
// one heading, where two with the same label are just an empty group and the next.
pub fn replaced(lines: [Line], found: Extraction) -> List<Int> {
  var lost = List<Int>(), waiting: Int? = none
  for i, line in lines {
    band = found.bands[i] else continue
    if waiting is some(above)
        and found.bands[above] == band
        and colon_label(lines[above]) != colon_label(line) {
      lost.push(above)
    }

    section = found.assembly.sections[i]
    is_new = section.heading == i or section.subheading == i
    waiting = if is_new and not found.layouts.of(band).kept().is_empty() { i } else { none }
  }

  lost
}

fn colon_label(heading: Line) -> Text? {
  label = try labels.opening(heading, shape.phrases_in(heading))
  if label.has_colon() { label.text } else { none }
}

// The band's headings that would have more than labels and a page number in a column of `layout`.
pub fn headings_with_text(
  lines: [Line],
  found: Extraction,
  band: Band,
  layout: Layout,
  column: Int,
) -> List<Int> {
  known = known_labels(found, band)
  List
    .filled_by(lines.size, i => Int(i))
    .filter(i => found.bands[i] == band and has_text(band.as_read(lines[i]), known, layout, column))
}

fn marked_lines(found: Extraction, band: Band) -> List<Line> {
  found.examples
    .filter(example => example.role == band.role)
    .map(example => band.as_read(Line(example.text)))
}

// A label with no colon is only known from the first mark, since the ANNEX of a later "ANNEX 1" is
// all that tells it from "AISLE 1".
fn known_labels(found: Extraction, band: Band) -> List<Text> {
  marked_lines(found, band).first_items(1).flat_map(labels_of).map(label => copy label.text)
}

// The PAGE of a page number isn't one of them.
fn labels_of(heading: Line) -> List<Label> { labels.all_in(page_number.removed_from(heading)) }

// Whether a heading prints more than labels and a page number in a column.
fn has_text(heading: Line, known: [Text], layout: Layout, column: Int) -> Bool {
  // Most headings have just their label there, and are quickly settled.
  if known.has(layout.cells(heading)[column]) { return false }

  // A name may run up to a label that's known, and isn't part of it.
  others = labels_of(heading)
    .filter(own => own.has_colon() and not known.any(label => own.text.contains(label)))
    .map(own => copy own.text)
  var rest = copy heading.text
  for label in known + others {
    (before, some(after)) = rest.cut_text(label) else continue
    rest = before + " ".repeat(label.char_count()) + after
  }

  not page_number.removed_from(Line(layout.cells(Line(rest))[column])).is_blank()
}
