// Turns pasted text into lines as the printer laid them out, with one character to a position.
import unicode

const tab_stop = 8
const form_feed = "\u{c}"
const byte_order_mark = "\u{feff}"

pub data Line { text: Text, chars: List<Char> }

// Expands tabs, and turns whatever leaves no ink into a space.
pub fn Line.new(raw: Str) -> Line {
  var printed = "", width = 0
  for c in raw.chars {
    if c == '\t' {
      gap = tab_stop - width % tab_stop
      printed.add(" ".repeat(gap))
      width += gap
    } else {
      printed.push_char(if leaves_no_ink(c) { ' ' } else { c })
      width += 1
    }
  }

  text = printed.trim_end()
  Line { text, chars: text.char_list() }
}

fn leaves_no_ink(c: Char) -> Bool { c is '\u{0}'..=' ' | '\u{7f}'..='\u{a0}' }

pub fn Line.is_blank(self) -> Bool { @chars.is_empty() }

// The paper is blank on both sides of a line.
pub fn Line.at(self, position: Int) -> Char {
  if 0 <= position < @chars.size { @chars[position] } else { ' ' }
}

// What's printed from `start` up to `end`, without the spaces around it.
pub fn Line.between(self, start: Int, end: Int) -> Text {
  from = start.clamp(0, @chars.size)
  text_of(@chars[from..end.clamp(from, @chars.size)]).trim()
}

pub fn text_of(chars: [Char]) -> Text {
  var text = ""
  for c in chars { text.push_char(c) }

  text
}

pub fn read_lines(report: Str) -> List<Line> {
  text = report.replace(byte_order_mark, "").replace("\r\n", "\n").replace("\r", "\n")
  text.lines().flat_map(split_at_form_feeds)
}

// A form feed only adds a line if there's text on both sides, so that line numbers match an
// editor's.
fn split_at_form_feeds(raw: Str) -> List<Line> {
  parts = raw.split_text(form_feed).map(part => Line(part)).filter(line => not line.is_blank())
  if parts.is_empty() { [Line("")] } else { parts }
}

pub fn width_of(lines: [Line]) -> Int { lines.map(line => line.chars.size).max() else 0 }

pub fn is_letter(c: Char) -> Bool {
  if c <= '\u{7f}' { c is 'A'..='Z' | 'a'..='z' } else { unicode.is_letter(c) }
}

// Old systems seldom write UTF-8, and Latin-1 at least keeps one character to a position.
pub fn from_latin_1(bytes: [u8]) -> Text { text_of(bytes.map(byte => Char(byte))) }
