fn texts(report: Str) -> List<Text> { read_lines(report).map(line => line.text) }

expect texts("").is_empty()
expect texts("a\r\n\r\n b \rc") == ["a", "", " b", "c"]
expect texts("\u{feff}ab\tc\td") == ["ab      c       d"]
expect texts("\u{feff}\u{feff}a\n\u{feff}b") == ["a", "b"]
expect texts("é\u{a0}\u{0}x") == ["é  x"]
expect texts("end\n\u{c}PAGE 2\n\u{c}\nend\u{c}PAGE 3") == ["end", "PAGE 2", "", "end", "PAGE 3"]

expect Line("CAFÉ  12").between(4, 99) == "12"
expect Line("ab").between(5, 9) == ""

test "every printed character is kept, in order" (report: Text) {
  kept = read_lines(report).flat_map(line => line.chars.filter(c => c != ' '))
  expect kept == report.replace(byte_order_mark, "").char_list().filter(c => not leaves_no_ink(c))
}
