// The columns that one kind of line is cut into.
import json { Json }
import ./ink
import ./printout { Line, text_of }

pub table Kind | label: Str {
  text         | "Text"
  number       | "Number"
  fill_down    | "Fill down"
  left_out     | "Left out"
}

// Who is on record as having left a column out. Nobody is if the column is kept, or if an earlier
// version saved the recipe. `Column.standing` tells those two apart.
pub type Chooser = unrecorded | guess | clerk
pub Chooser is Json { unrecorded as "unknown" }

pub type Standing = kept | left_out_by_guess | left_out_by_clerk | left_out_in_earlier_version

// A column runs from its `start` to the next one's, and the last runs to the end of the line.
pub data Column {
  start: Size,
  name: Text = "",
  kind: Kind = :text,
  skips_zeros: Bool = false,
  left_out_by: Chooser = :unrecorded,
}

pub fn Column.standing(self) -> Standing {
  if @kind != :left_out { return :kept }

  match @left_out_by {
    :guess => :left_out_by_guess
    :clerk => :left_out_by_clerk
    :unrecorded => :left_out_in_earlier_version
  }
}

pub type Layout { pub readonly columns: List<Column> }
  // The columns begin at the margin and never cross, so every position is in just one.
  claim @columns.size >= 1 and @columns[0].start == 0
  // allow(slow-guard): a printed line has room for only a few dozen columns.
  claim every right in 0..@columns.size {
    every left in 0..right { @columns[left].start < @columns[right].start }
  }

pub Layout is Json

pub fn Layout.new() -> Layout { Layout { columns: [Column { start: 0 }] } }

pub fn Layout.with_edges(positions: [Int]) -> Layout {
  var layout = Layout()
  for position in positions { layout.add_edge(position) }

  layout
}

// An edge is known by the column on its right, so the first column has none.
pub fn Layout.edges(self) -> List<Int> {
  claim every column in 1..@columns.size { result.has(@columns[column].start) }

  @columns[1..].map(column => Int(column.start))
}

pub fn Layout.column_at(self, position: Int) -> Int {
  @columns[1..].count(column => column.start <= position)
}

// Where a column ends, on paper that's `width` characters wide.
pub fn Layout.end_of(self, column: Int, width: Int) -> Int {
  @columns.get(column + 1)?.start else max(width, @columns[column].start)
}

// The columns that aren't left out.
pub fn Layout.kept(self) -> List<Int> {
  claim every column in result { 0 <= column < @columns.size }
  claim every i, column in @columns { result.has(i) == (column.kind != :left_out) }
  claim every k in 1..result.size { result[k - 1] < result[k] }

  List.filled_by(@columns.size, i => Int(i)).filter(i => @columns[i].kind != :left_out)
}

// Splits the column that has `position`, unless there's an edge there already. Neither half skips
// zeros, since it may hold only part of a figure.
pub fn Layout.add_edge(edit self, position: Int) {
  start = Size.of(position) else return
  if @columns.any(column => column.start == start) { return }
  place = @columns.find_where(column => column.start > start) else @columns.size
  @columns[place - 1].skips_zeros = false
  @columns.insert(place, Column { start })
}

// Joins a column to the one on its left. If just one of the two was left out, their text is kept.
pub fn Layout.remove_edge(edit self, column: Int) {
  if not 1 <= column < @columns.size { return }
  removed = @columns.remove(column)
  if @columns[column - 1].kind == :left_out {
    is_her_choice = @columns[column - 1].left_out_by == :clerk and removed.kind == :left_out
    @columns[column - 1] = Column { ..removed, start: @columns[column - 1].start }
    if is_her_choice { @columns[column - 1].left_out_by = :clerk }
  }

  @columns[column - 1].skips_zeros = false
}

// Moves an edge as near to `position` as its neighbors allow.
pub fn Layout.move_edge(edit self, column: Int, position: Size) {
  claim @columns.size == old @columns.size
  claim every i in 0..@columns.size { i == column or @columns[i] == old @columns[i] }

  if not 1 <= column < @columns.size { return }
  var start = max(position, @columns[column - 1].start + 1)
  if column + 1 < @columns.size { start = min(start, @columns[column + 1].start - 1) }
  @columns[column].start = start
}

pub fn Layout.rename(edit self, column: Int, name: Str) {
  if 0 <= column < @columns.size { @columns[column].name = name }
}

pub fn Layout.set_kind(edit self, column: Int, kind: Kind) {
  if not 0 <= column < @columns.size { return }
  if @columns[column].kind != kind { @columns[column].skips_zeros = false }
  @columns[column].kind = kind
  @columns[column].left_out_by = if kind == :left_out { :clerk } else { :unrecorded }
}

pub fn Layout.leave_out(edit self, column: Int, chooser: Chooser) {
  @set_kind(column, :left_out)
  if 0 <= column < @columns.size { @columns[column].left_out_by = chooser }
}

pub fn Layout.set_skips_zeros(edit self, column: Int, skips_zeros: Bool) {
  if 0 <= column < @columns.size { @columns[column].skips_zeros = skips_zeros }
}

// Cuts a line at the edges, into a piece for each column.
pub fn Layout.cut(self, chars: [Char]) -> List<List<Char>> {
  claim result.size == @columns.size

  // No character is lost or repeated, wherever the edges are.
  claim result.flat_map(piece => piece) == chars
  claim every column, piece in result { piece == @under(column, chars) }

  var pieces = List<List<Char>>(), done = 0
  for next in 1..@columns.size {
    edge = min(@columns[next].start, chars.size)
    pieces.push(chars[done..edge])
    done = edge
  }

  pieces.push(chars[done..])
  pieces
}

// The part of a line that lies between a column's two edges.
pub spec fn Layout.under(self, column: Int, chars: [Char]) -> [Char] {
  if not 0 <= column < @columns.size { return [] }
  start = min(@columns[column].start, chars.size)
  if column + 1 == @columns.size { return chars[start..] }

  chars[start..min(@columns[column + 1].start, chars.size)]
}

pub spec fn Layout.ink_under(self, column: Int, line: Line) -> List<Int> {
  ink.of_chars(@under(column, line.chars))
}

pub fn Layout.cells(self, line: Line) -> List<Text> {
  claim result.size == @columns.size
  claim every column, cell in result { ink.of_text(cell) == @ink_under(column, line) }

  @cut(line.chars).map(piece => trimmed(piece))
}

// The cells of the columns that aren't left out.
pub fn Layout.kept_cells(self, line: Line) -> List<Text> {
  claim result.size == @kept().size
    and every place, column in @kept() { ink.of_text(result[place]) == @ink_under(column, line) }

  cells = @cells(line)
  @kept().map(column => copy cells[column])
}

fn trimmed(piece: [Char]) -> Text {
  claim ink.of_text(result) == ink.of_chars(piece)

  text = text_of(piece)
  proof utf8_chars_trimmed(text, ink.is_ink)
  text.trim()
}
