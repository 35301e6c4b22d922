fn texts(report: Str) -> List<Text> { read_lines(report).map(line => line.text) }

expect texts("").is_empty()
expect texts("a\r\n\r\n b \rc") == ["a", "", " b", "c"]
expect texts("\u{feff}ab\tc\td") == ["ab      c       d"]
expect texts("\u{feff}\u{feff}a\n\u{feff}b") == ["a", "b"]
expect texts("é\u{a0}\u{0}x") == ["é  x"]
expect texts("end\n\u{c}PAGE 2\n\u{c}\nend\u{c}PAGE 3") == ["end", "PAGE 2", "", "end", "PAGE 3"]

expect Line("CAFÉ  12").between(4, 99) == "12"
expect Line("ab").between(5, 9) == ""

test "every printed character is kept, in order" (report: Text) {
  kept = read_lines(report).flat_map(line => line.chars.filter(c => c != ' '))
  expect kept == report.replace(byte_order_mark, "").char_list().filter(c => not leaves_no_ink(c))
}

table Piece       | text: Str {
  letter          | "é"
  digit           | "7"
  space           | " "
  tab             | "\t"
  line_feed       | "\n"
  carriage_return | "\r"
  new_page        | "\u{c}"
}

test "each character is on the line and at the position where a printer would put it" (
  pieces: List<Piece>,
) {
  var paper: List<Text> = [""]
  for i, piece in pieces {
    last = paper.size - 1
    match piece {
      :line_feed if i > 0 and pieces[i - 1] == :carriage_return => {}
      :line_feed | :carriage_return | :new_page => paper.push("")
      :tab => paper[last].add(" ".repeat(8 - paper[last].char_count() % 8))
      else => paper[last].add(piece.text)
    }
  }

  expected = paper.map(line => line.trim_end().text())
  found = texts(pieces.map(piece => piece.text).join("") + " ")
  expect found.filter(line => line != "") == expected.filter(line => line != "")

  // A form feed adds no blank line.
  if not pieces.has(:new_page) { expect found == expected }
}

test "a character is overprinted just when the carriage has gone back over print" (
  pieces: List<Piece>,
) {
  var expected = List<Bool>(), has_print = false, has_returned = false
  for piece in pieces {
    match piece {
      :line_feed | :new_page => (has_print, has_returned) = (false, false)
      :carriage_return => has_returned = has_print
      :space | :tab => {}
      :letter | :digit => {
        has_print = true
        expected.push(has_returned and pieces.has(:line_feed))
      }
    }
  }

  lines = read_lines(pieces.map(piece => piece.text).join(""))
  expect lines.flat_map(line => line.chars.filter(c => c != ' ').map(_ => line.is_overprinted))
    == expected
}
