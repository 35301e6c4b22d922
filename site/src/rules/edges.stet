// The changes to a band's edges that depend on what's printed. layout.stet has those that don't.
import ./amount
import ./cuts
import ./extraction { Extraction, lines_in }
import ./layout { Layout }
import ./lost_text { headings_with_text }
import ./printout { Line }
import ./recipe { Band }
import ./rejoining { rejoined }
import ./signs { bare_lines }

// A band's columns, with one edge moved. Dragging a label's edge over a heading's text leaves that
// out by choice, and dragging it clear of all such text takes the choice back.
pub fn with_moved(
  lines: [Line],
  found: Extraction,
  band: Band,
  column: Int,
  position: Size,
) -> Layout {
  before = found.layouts.of(band)
  var moved = copy before
  moved.move_edge(column, position)
  if not band.is_heading() or moved == before { return moved }

  for side in [column - 1, column] {
    if moved.columns[side].kind != :left_out { continue }
    if headings_with_text(lines, found, band, moved, side).is_empty() {
      moved.leave_out(side, :guess)
    } else if headings_with_text(lines, found, band, before, side).is_empty() {
      moved.leave_out(side, :clerk)
    }
  }

  moved
}

// A band's columns, with `column` joined to the one on its left. Bare signs take the name of the
// column that they join, and make it one of numbers if all its cells then read as amounts.
pub fn with_removed(lines: [Line], found: Extraction, band: Band, column: Int) -> Layout {
  apart = found.layouts.of(band)
  var joined = copy apart
  joined.remove_edge(column)
  if band.is_heading() or joined == apart { return joined }

  left = column - 1
  of_signs = [left, column].first_where(side => not bare_lines(lines, found, band, side).is_empty())
    else return joined
  name = apart.columns[if of_signs == left { column } else { left }].name
  if not name.is_blank() { joined.rename(left, name) }

  place = joined.kept().find(left) else return joined
  cells = found.rows.map(
    row => copy rejoined(lines_in(band, row.lines, found.bands), lines, joined)[place]
  )
  if cells.all(cell => cell.is_empty() or amount.parse(cell) is not none) {
    joined.set_kind(left, :number)
  }

  joined
}

// The nearest place between its neighbors where an edge would part no word or number, on any line.
pub fn clear_position(lines: [Line], found: Extraction, band: Band, edge: Int) -> Int? {
  chosen = found.layouts.of(band)
  column = chosen.column_at(edge)
  first = chosen.columns[max(column - 1, 0)].start + 1
  var clear =
    List.filled_by(max(chosen.end_of(column, printout.width_of(lines)) - first, 0), i => first + i)
  for i, line in lines {
    if found.bands[i] != band { continue }
    as_read = band.as_read(line)
    clear.retain(
      at => (as_read.at(at - 1) == ' ' or as_read.at(at) == ' ')
        and not cuts.splits_number(as_read, at)
    )
  }

  clear.min_by(at => (at - edge).abs())
}
