// Joins wrapped text back together, a column at a time.
import ./ink
import ./layout { Layout }
import ./printout { Line, is_letter }

// The text of each column that's kept. `record` is a detail or a second line, and then its wraps.
pub fn rejoined(record: [Int], lines: [Line], layout: Layout) -> List<Text> {
  spec kept = layout.kept()
  claim result.size == kept.size and every place, column in kept {
    ink.of_text(result[place]) == record_ink(record, lines, layout, column)
  }

  if record.is_empty() { return List.filled(layout.kept().size, "") }

  var cells = layout.kept_cells(lines[record[0]])
  for wrap in 1..record.size {
    invariant cells.size == kept.size and every place, column in kept {
      ink.of_text(cells[place]) == record_ink(record[..wrap], lines, layout, column)
    }

    rejoin_each(edit cells, layout.kept_cells(lines[record[wrap]]))
  }

  cells
}

// What's printed under a column, on each of the lines in turn.
pub spec fn record_ink(record: [Int], lines: [Line], layout: Layout, column: Int) -> List<Int> {
  record.flat_map(at => line_ink(at, lines, layout, column))
}

spec fn line_ink(at: Int, lines: [Line], layout: Layout, column: Int) -> List<Int> {
  line = lines.get(at) else return []
  layout.ink_under(column, line)
}

fn rejoin_each(edit cells: List<Text>, pieces: [Text]) {
  require pieces.size == cells.size
  claim cells.size == pieces.size and every i, piece in pieces {
    ink.of_text(cells[i]) == ink.of_text((old cells)[i]) + ink.of_text(piece)
  }

  for place, piece in pieces { rejoin(edit cells[place], piece) }
}

// A line may break at a space or after a hyphen, as in "HOT-" and "DIPPED".
fn rejoin(edit text: Text, piece: Str) {
  claim ink.of_text(text) == ink.of_text(old text) + ink.of_text(piece)

  if piece.is_empty() { return }
  proof ink.survives_joining(text, " ")
  is_hyphenated = text.char_list().last_items(2) is [before, '-'] and is_letter(before)
  if not text.is_empty() and not is_hyphenated { text.add(" ") }
  text.add(piece)
}
