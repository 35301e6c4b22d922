// A label says what follows it, as "RUN DATE:" does, and stays the same when that changes.
import ./printout { Line }
import ./shape { Phrase, Word }

pub data Label { start: Int, end: Int, text: Text }

pub fn Label.has_colon(self) -> Bool { @text.ends_with(":") }

// The label that begins a line, given the line's phrases.
pub fn opening(line: Line, phrases: [Phrase]) -> Label? {
  label_of(line, try phrases.first(), is_first: true)
}

pub fn all_in(line: Line) -> List<Label> {
  var found = List<Label>()
  for i, phrase in shape.phrases_in(line) {
    if label_of(line, phrase, is_first: i == 0) is some(label) { found.push(label) }
  }

  found
}

// Only a line's first phrase can have a label with no colon.
fn label_of(line: Line, phrase: [Word], is_first: Bool) -> Label? {
  end = colon_end(line, phrase) else if is_first { try word_end(phrase) } else { return none }
  Label { start: phrase[0].start, end, text: line.between(phrase[0].start, end) }
}

// The colon of "12:30" ends no label.
fn colon_end(line: Line, phrase: [Word]) -> Int? {
  for at in phrase[0].start..phrase[phrase.size - 1].end {
    if line.at(at).is_digit() { return none }
    if line.at(at) == ':' { return at + 1 }
  }

  none
}

// A word before a number is a label too, as in "WAREHOUSE 01 NORTH".
fn word_end(phrase: [Word]) -> Int? {
  first = try phrase.find_where(word => word.texture != :rule)
  next = try phrase.get(first + 1)
  if phrase[first].texture == :letters and next.texture is :number | :code {
    phrase[first].end
  } else {
    none
  }
}
