// Turns pasted text into lines as the printer laid them out, with one character to a position.
import unicode
import ./ink

const tab_stop = 8
const form_feed = "\u{c}"
const byte_order_mark = "\u{feff}"

// An overprinted line was printed on top of an earlier one, as old systems do for bold.
pub data Line { text: Text, chars: List<Char>, is_overprinted: Bool = false }

// Expands tabs, and turns whatever leaves no ink into a space.
pub fn Line.new(raw: Str) -> Line {
  claim ink.of_chars(result.chars) == ink.of_text(raw)
  claim ink.codes(result.chars) == utf8_chars(result.text)

  var printed = "", width = 0
  spec var done = List<Char>()
  spec all = raw.char_list()
  for c in raw.chars {
    invariant done + _rest.chars.remaining() == all
    invariant ink.of_text(printed) == ink.of_chars(done)

    spec done = done + [c]
    if c == '\t' {
      gap = tab_stop - width % tab_stop
      proof ink.is_not_in_spaces(" ".repeat(gap))
      proof ink.survives_joining(printed, " ".repeat(gap))
      printed.add(" ".repeat(gap))
      width += gap
    } else {
      shown = if leaves_no_ink(c) { ' ' } else { c }
      proof utf8_push(printed, Int(u32(shown)))
      printed.push_char(shown)
      width += 1
    }
  }

  proof ink.survives_trim_end(printed)
  text = printed.trim_end()
  Line { text, chars: text.char_list() }
}

fn leaves_no_ink(c: Char) -> Bool { c is '\u{0}'..=' ' | '\u{7f}'..='\u{a0}' }

pub fn Line.is_blank(self) -> Bool { @chars.is_empty() }

// The paper is blank on both sides of a line.
pub fn Line.at(self, position: Int) -> Char {
  if 0 <= position < @chars.size { @chars[position] } else { ' ' }
}

// What's printed from `start` up to `end`, without the spaces around it.
pub fn Line.between(self, start: Int, end: Int) -> Text {
  from = start.clamp(0, @chars.size)
  text_of(@chars[from..end.clamp(from, @chars.size)]).trim()
}

// The line with nothing printed from `start` up to `end`.
pub fn Line.without(self, start: Int, end: Int) -> Line {
  Line(text_of(@chars[..start]) + " ".repeat(end - start) + text_of(@chars[end..]))
}

pub fn text_of(chars: [Char]) -> Text {
  claim utf8_chars(result) == ink.codes(chars)

  var text = ""
  for c in chars {
    proof utf8_push(text, Int(u32(c)))
    text.push_char(c)
  }

  text
}

pub fn read_lines(report: Str) -> List<Line> {
  // Nothing that's printed is lost, repeated or put out of order.
  claim ink_of(result) == ink.of_text(report)

  // Unless a form feed parts one, the lines are those that an editor would show.
  spec shown = report.replace("\u{feff}", "").replace("\r\n", "\n").replace("\r", "\n")
  claim if every raw in shown.lines() { not raw.has(form_feed[0]) } {
    result.map(line => ink.of_chars(line.chars)) == shown.lines().map(raw => ink.of_text(raw))
  }

  text = with_plain_breaks(report)
  proof utf8_chars_lines(text, ink.is_ink)
  raws = text.lines()
  overprinted = overprints(report)
  var lines = List<Line>()
  for at, raw in raws {
    invariant ink_of(lines) == raws[..at].flat_map(done => ink.of_text(done))
    invariant if every done in raws { not done.has(form_feed[0]) } {
      lines.size == at and every i in 0..at { ink.of_chars(lines[i].chars) == ink.of_text(raws[i]) }
    }

    var parts = split_at_form_feeds(raw)
    parts[0].is_overprinted = overprinted[at]
    proof flat_map_join(lines, parts, line => ink.of_chars(line.chars))
    lines.append(parts)
  }

  lines
}

pub spec fn ink_of(lines: [Line]) -> List<Int> { lines.flat_map(line => ink.of_chars(line.chars)) }

fn with_plain_breaks(report: Str) -> Text {
  claim ink.of_text(result) == ink.of_text(report)

  unmarked = report.replace(byte_order_mark, "")
  proof utf8_chars_replaced(report, byte_order_mark, "", ink.is_ink)
  proof utf8_chars_replaced(unmarked, "\r\n", "\n", ink.is_ink)
  proof utf8_chars_replaced(unmarked.replace("\r\n", "\n"), "\r", "\n", ink.is_ink)
  unmarked.replace("\r\n", "\n").replace("\r", "\n")
}

// Whether each line that an editor would show begins with text that's on top of other print. In a
// report with no line feed, as from an old Mac, a carriage return moves the paper too.
fn overprints(report: Str) -> List<Bool> {
  paper = report.replace(byte_order_mark, "").replace("\r\n", "\n").split_text("\n")
  var found = List<Bool>()
  for passes in paper {
    var is_inked = false
    for pass in passes.split_text("\r") {
      pages = pass.split_text(form_feed)
      found.push(paper.size > 1 and is_inked and leaves_ink(pages[0]))
      is_inked = (is_inked and pages.size == 1) or leaves_ink(pages[pages.size - 1])
    }
  }

  found
}

fn leaves_ink(text: Str) -> Bool { text.chars.any(c => not leaves_no_ink(c)) }

// A form feed only adds a line if there's text on both sides, so that line numbers match an
// editor's.
fn split_at_form_feeds(raw: Str) -> List<Line> {
  claim ink_of(result) == ink.of_text(raw)
  claim if not raw.has(form_feed[0]) { result.size == 1 }

  proof ink.survives_splitting(raw, form_feed[0])
  pieces = raw.split_text(form_feed)
  lines = pieces.map(piece => Line(piece))
  proof flat_map_same(
    lines,
    line => ink.of_chars(line.chars),
    raw.text_parts(form_feed),
    part => ink.of_text(part),
  )
  proof filter_flat_map(lines, line => not line.is_blank(), line => ink.of_chars(line.chars))
  parts = lines.filter(line => not line.is_blank())
  if parts.is_empty() { [Line("")] } else { parts }
}

pub fn width_of(lines: [Line]) -> Int { lines.map(line => line.chars.size).max() else 0 }

pub fn is_letter(c: Char) -> Bool {
  if c <= '\u{7f}' { c is 'A'..='Z' | 'a'..='z' } else { unicode.is_letter(c) }
}

// What Windows has from 0x80 on, where Latin-1 has control codes.
const windows_extras = "€�‚ƒ„…†‡ˆ‰Š‹Œ�Ž��‘’“”•–—˜™š›œ�žŸ".char_list()

// Old systems seldom write UTF-8, and Windows-1252 at least keeps one character to a position.
pub fn from_windows_1252(bytes: [u8]) -> Text {
  // Every byte is printed in its place, but for the spaces and ASCII's control codes.
  claim utf8_chars(result).size == bytes.size and every i, byte in bytes {
    ink.is_ink(utf8_chars(result)[i]) == (byte > ' ' and byte is not 0x7f | 0xa0)
  }

  text_of(bytes.map(byte => if byte is 0x80..=0x9f {
    windows_extras[byte - 0x80]
  } else {
    Char(byte)
  }))
}
