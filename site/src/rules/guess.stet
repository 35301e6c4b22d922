// Proposes columns, so that there are edges to adjust and not a blank ruler to fill.
import unicode
import ./amount
import ./cuts
import ./labels { Label }
import ./layout { Layout }
import ./page_number
import ./printout { Line, is_letter }
import ./shape { Word }

// With fewer lines than this, spaces between words may line up by chance.
const enough_lines = 8

// `above` is the text over the first detail, where the columns' titles may be.
pub fn detail_layout(details: [Line], wraps: [Line], above: [Line]) -> Layout {
  ink = inked_positions(details.list() + wraps.list())
  var found = Layout.with_edges(edges_between(blocks_of(ink), details))
  rows = details.map(line => found.cells(line))
  for column, name in names_from_titles(found, ink, above) { found.rename(column, name) }
  for column in 0..found.columns.size {
    if are_amounts(rows.map(cells => cells[column])) { found.set_kind(column, :number) }
  }

  found
}

// The columns of the details and of the second lines, each of which is given with its wraps.
pub fn two_line_layouts(
  details: (List<Line>, List<Line>),
  second_lines: (List<Line>, List<Line>),
  above: [Line],
) -> (Layout, Layout) {
  var first = detail_layout(details.0, details.1, above)
  var second = detail_layout(second_lines.0, second_lines.1, [])
  (first_ink, second_ink) =
    (inked_positions(details.0 + details.1), inked_positions(second_lines.0 + second_lines.1))
  uppers = above.map(line => words_over_columns(first, first_ink, line))
  lowers = above.map(line => words_over_columns(second, second_ink, line))
  if title_lines(uppers, lowers) is some((upper, lower)) {
    for column, name in uppers[upper] { first.rename(column, as_name(name)) }
    for column, name in lowers[lower] { second.rename(column, as_name(name)) }
  }

  (first, second)
}

// The two lines that name the most columns between them, if there are two lines of titles. `uppers`
// are each line's words over the details' columns, and `lowers` those over the second lines'.
fn title_lines(uppers: [List<Text>], lowers: [List<Text>]) -> (Int, Int)? {
  var best: (Int, Int)? = none, most = 0
  for upper, names in uppers {
    lower = upper + 1 + (lowers[upper + 1..].find_where(words => count_named(words) > 0) else break)
    (top, bottom) = (count_named(names), count_named(lowers[lower]))
    if top * 2 <= names.size or bottom < min(2, lowers[lower].size) { continue }

    // A rule or a blank may part two lines of titles, but also the report's name from a single one.
    if lower > upper + 1 and top < count_named(uppers[lower]) { continue }
    if top + bottom < most { continue }
    best = (upper, lower)
    most = top + bottom
  }

  best
}

fn count_named(names: [Text]) -> Int { names.count(name => not name.is_empty()) }

// Whether any of the lines prints something at each position.
fn inked_positions(lines: [Line]) -> List<Bool> {
  var ink = List.filled(printout.width_of(lines), false)
  for line in lines {
    for at, c in line.chars {
      if c != ' ' { ink[at] = true }
    }
  }

  ink
}

data Block { start: Int, end: Int }

fn blocks_of(ink: [Bool]) -> List<Block> {
  var blocks = List<Block>()
  for at, is_inked in ink {
    if not is_inked { continue }
    if at == 0 or not ink[at - 1] { blocks.push(Block { start: at, end: at }) }
    blocks[blocks.size - 1].end = at + 1
  }

  blocks
}

// Text grows to the right and numbers to the left, so the gap goes to whichever may need it.
fn edges_between(blocks: [Block], details: [Line]) -> List<Int> {
  numeric = blocks.map(block => is_numeric(block, details))
  var edges = List<Int>()
  for i in 1..blocks.size {
    (from, to) = (blocks[i - 1].end, blocks[i].start)
    starting_here = details.count(line => line.at(to) != ' ')
    is_regular = starting_here >= enough_lines and starting_here * 2 > details.size
    if to - from == 1 and not (numeric[i - 1] or numeric[i] or is_regular) { continue }
    if numeric[i - 1] and are_signs(blocks[i], details) { continue }

    edges.push(
      if not numeric[i] { to } else if numeric[i - 1] { from + 1 } else { (from + to) / 2 }
    )
  }

  edges
}

// A size at the end of one long description isn't a column, so most lines need a number there.
fn is_numeric(block: Block, details: [Line]) -> Bool {
  details.count(line => amount.parse(line.between(block.start, block.end)) is not none) * 2
    > details.size
}

// Only the credits have a sign. If every line has a dash, it may stand for an empty column.
fn are_signs(block: Block, details: [Line]) -> Bool {
  texts = details.map(line => line.between(block.start, block.end))
  texts.all(text => text is "" | "-" | "CR")
    and texts.has("")
    and details.any(line => cuts.splits_number(line, block.start))
}

// Item numbers aren't amounts. They have leading zeros, or else are long and all of one length.
fn are_amounts(cells: [Text]) -> Bool {
  filled = cells.filter(cell => not cell.is_empty())
  if filled.any(cell => cell.size > 1 and cell[0] == '0' and cell[1].is_digit()) { return false }
  if filled.all(cell => cell.size == max(filled[0].size, 4) and cell.bytes.all(c => c.is_digit())) {
    return false
  }

  filled.count(cell => amount.parse(cell) is not none) * 4 >= filled.size * 3
}

// The titles are on the line that has words over the most columns, and may begin on the one before.
fn names_from_titles(found: Layout, ink: [Bool], above: [Line]) -> List<Text> {
  candidates = above.map(line => words_over_columns(found, ink, line))
  counts = candidates.map(names => count_named(names))
  most = counts.max() else return []
  if most * 2 <= found.columns.size { return [] }

  last = counts.find_last(most) else panic("the largest is one of them")
  has_two_lines = last > 0 and counts[last - 1] > 1
  List.filled_by(found.columns.size, column => {
    top = if has_two_lines { candidates[last - 1][column] } else { "" }
    as_name("{top} {candidates[last][column]}")
  })
}

fn words_over_columns(found: Layout, ink: [Bool], line: Line) -> List<Text> {
  var names: List<Text> = List.filled(found.columns.size, "")
  words = shape.words_of(line)
  if words.any(word => word.texture == :number) { return names }

  for phrase in shape.phrases_of(words.filter(word => word.texture != :rule)) {
    for word in phrase {
      under = inked_under(ink, [word]) else inked_under(ink, phrase) else word.start
      names[found.column_at(under)].add(" " + line.between(word.start, word.end))
    }
  }

  names.map(name => name.trim().text())
}

fn inked_under(ink: [Bool], words: [Word]) -> Int? {
  for at in words[0].start..min(words[words.size - 1].end, ink.size) {
    if ink[at] { return at }
  }

  none
}

// Each label that all the headings share, such as "WAREHOUSE:", names the column that follows it.
pub fn heading_layout(headings: [Line]) -> Layout {
  var found = with_page_left_out(headings)
  first = headings.first() else return found
  page_start = page_number.find(first)?.0
  for Label { start, end, text } in labels.all_in(first) {
    if page_start == start { continue }
    if headings.any(line => line.between(start, end) != text and line.chars.size > start) {
      continue
    }

    found.add_edge(start)
    found.add_edge(end)
    if headings.all(line => line.between(0, start).is_empty()) {
      found.remove_edge(found.column_at(start))
    }

    found.leave_out(found.column_at(start), :guess)
    found.rename(found.column_at(end), as_name(text))
  }

  found
}

// A page number would make each repeat of a heading look like a new one. Its column is only left
// out if no heading prints anything else there.
fn with_page_left_out(headings: [Line]) -> Layout {
  numbers = headings.filter_map(page_number.find)
  var start = numbers.map(number => number.0).min() else return Layout()
  end = numbers.map(number => number.1).max() else panic("there's a page number")
  ink = inked_positions(headings.map(page_number.removed_from))
  next = ink[min(start, ink.size)..].find(true).map(at => start + at)
  if next is some(at) and at < end { return Layout() }
  if not ink.first_items(start).has(true) { start = 0 }

  var found = Layout.with_edges([start])
  if next is some(at) { found.add_edge(at) }
  found.leave_out(found.column_at(start), :guess)
  found.rename(found.column_at(start), "Page")
  found
}

// "** UNIT COST:" becomes "Unit cost".
fn as_name(title: Str) -> Text {
  name = unicode.lower(title.trim_chars(ascii_set(" *-=.:")))
  initial = name.first_chars(1)
  unicode.upper(initial) + name[initial.size..]
}
