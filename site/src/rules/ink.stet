// The characters that leave a mark on paper. The claims that no text vanishes are about these,
// since spaces and line breaks come and go as a report is cut up and joined.

// That's all but spaces, control characters and the byte-order mark.
pub spec fn is_ink(code: Int) -> Bool {
  code > 0x20 and not 0x7f <= code <= 0xa0 and code != 0xfeff
}

pub spec fn of_text(text: [u8]) -> List<Int> { utf8_chars(text).filter(is_ink) }
pub spec fn of_chars(chars: [Char]) -> List<Int> { codes(chars).filter(is_ink) }
pub spec fn codes(chars: [Char]) -> List<Int> { chars.map(c => Int(u32(c))) }

pub proof fn survives_joining(first: [u8], second: [u8]) {
  require is_utf8(first)
  claim of_text(first + second) == of_text(first) + of_text(second)
}

pub proof fn is_not_in_spaces(spaces: [u8]) {
  require every byte in spaces { byte <= ' ' }
  claim of_text(spaces) == []

  if spaces.size > 0 { is_not_in_spaces(spaces[1..]) }
}

pub proof fn survives_trim_end(text: Str) {
  claim of_text(text.trim_end()) == of_text(text)

  end = text.trim_end().size
  is_not_in_spaces(text.bytes[end..])
  survives_joining(text.bytes[..end], text.bytes[end..])
}

pub proof fn survives_splitting(text: [u8], separator: u8) {
  require is_utf8(text), separator <= ' '
  decreases text.size
  claim text.text_parts([separator]).flat_map(part => of_text(part)) == of_text(text)

  at = first_split_index(text, [separator], 0)
  if at >= 0 {
    utf8_chars_around(text, at, is_ink)
    survives_splitting(text[at + 1..], separator)
  }
}

pub proof fn survives_squeezing(text: [u8]) {
  require is_utf8(text)
  decreases text.size
  claim of_text(text.word_list().join(" ")) == of_text(text)

  start = text.word_start(0)
  is_not_in_spaces(text[..start])
  if start < text.size {
    end = text.word_end(start + 1)
    utf8_chars_cut(text, start)
    utf8_chars_cut(text[start..], end - start)
    (word, rest) = (text[start..end], text[end..])
    survives_squeezing(rest)
    survives_joining(text[..start], text[start..])
    survives_joining(word, rest)
    survives_joining(word, " ")
    survives_joining(word + " ", rest.word_list().join(" "))
  }
}
