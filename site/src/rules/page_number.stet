// A line's page number, which is no part of what it says, since it changes on every page.
import ./printout { Line }
import ./shape

// Where a phrase such as "PAGE   2" or "Page No. 2 of 9" starts and ends.
pub fn find(line: Line) -> (Int, Int)? {
  for phrase in shape.phrases_in(line) {
    start = phrase[0].start
    if line.between(start, start + "PAGE".size).upper_ascii() != "PAGE" { continue }

    after_label = line.between(start, line.chars.size).upper_ascii().trim_prefix("PAGE").text()
    after_no = after_label.trim_prefix(" NUMBER").trim_prefix(" NO")
    var rest = after_number(after_no.trim_start_chars(ascii_set(" .:#"))) else continue
    if rest.trim_start().strip_prefix("OF ") is some(count) {
      rest = after_number(count.trim_start()) else rest
    }

    return (start, line.chars.size - rest.char_count())
  }

  none
}

pub fn removed_from(line: Line) -> Line {
  (start, end) = find(line) else return line
  line.without(start, end)
}

// What follows the first word, if that has a digit.
fn after_number(text: Str) -> Str? {
  word = text.cut(' ').0
  if word.bytes.any(byte => byte.is_digit()) { text[word.size..] } else { none }
}
