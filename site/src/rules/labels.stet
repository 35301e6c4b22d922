// A label says what follows it, as "RUN DATE:" does, and stays the same when that changes.
import ./printout { Line }
import ./shape { Word }

pub data Label { start: Int, end: Int, text: Text }

pub fn Label.has_colon(self) -> Bool { @text.ends_with(":") }

// The label that begins a line, given the line's fields.
pub fn opening(line: Line, fields: [List<Word>]) -> Label? {
  label_of(line, try fields.first(), is_first: true)
}

pub fn all_in(line: Line) -> List<Label> {
  var found = List<Label>()
  for i, field in shape.fields_of(shape.words_of(line)) {
    if label_of(line, field, is_first: i == 0) is some(label) { found.push(label) }
  }

  found
}

// Only a line's first field can have a label with no colon.
fn label_of(line: Line, field: [Word], is_first: Bool) -> Label? {
  end = colon_end(line, field) else if is_first { try word_end(field) } else { return none }
  Label { start: field[0].start, end, text: line.between(field[0].start, end) }
}

// The colon of "12:30" ends no label.
fn colon_end(line: Line, field: [Word]) -> Int? {
  for at in field[0].start..field[field.size - 1].end {
    if line.at(at).is_digit() { return none }
    if line.at(at) == ':' { return at + 1 }
  }

  none
}

// A word before a number is a label too, as in "WAREHOUSE 01 NORTH".
fn word_end(field: [Word]) -> Int? {
  first = try field.find_where(word => word.texture != :rule)
  next = try field.get(first + 1)
  if field[first].texture == :letters and next.texture is :number | :code {
    field[first].end
  } else {
    none
  }
}
