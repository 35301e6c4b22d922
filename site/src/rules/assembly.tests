// Each letter is a line: a detail, a second line, a wrap, a banner, a footer, a note, a total, one
// of two headings, or unrecognized.
fn assembled(letters: Str) -> Assembly {
  var verdicts = List<Verdict>(), titles = List<Title?>()
  for letter in letters.chars {
    verdicts.push(match letter {
      'd' => :known(:detail, 0)
      's' => :known(:second_line, 0)
      'w' => :known(:wrap, 0)
      'b' => :known(:header, 0)
      'f' => :known(:footer, 0)
      'n' => :known(:note, 0)
      't' => :known(:total, 0)
      'N' | 'S' => :known(:heading, 0)
      ' ' => :blank
      else => :unlike_any
    })

    titles.push(
      if letter is 'N' | 'S' { Title { level: :heading, cells: ["{letter}"] } } else { none }
    )
  }

  assemble(verdicts, titles)
}

test "a record goes on past a page's total, its banner and its repeated heading" {
  found = assembled("Ndwt bb N wd")
  expect found.records.values() == [[1, 2, 10], [11]]
  expect found.loose.is_empty()
}

test "a wrap after a new heading, a total or an unrecognized line is reported" {
  expect assembled("NdbSw").loose == [4]
  expect assembled("dtw").loose == [2]
  expect assembled("d?w").loose == [1, 2]
}

test "a record goes on past any totals and rules at a page break" {
  letters = each("dttbw", "dntnbw", "dbttw", "dbntnw", "dnt ntn f bntnw", "dttfw")
  found = assembled(letters)
  expect found.records.values() == [[0, letters.size - 1]] and found.loose.is_empty()
}

test "a repeated heading may be all the banner that a page has" {
  expect assembled("NdtNw").records.values() == [[1, 4]]
}

test "a total in the middle of a page ends the record, even with a banner near it" {
  letters = each("bdttw", "bdntnw", "dbwtw", "NdttbSw")
  expect assembled(letters + "b").loose == [letters.size - 1]
  expect assembled("dtwbw").loose == [2, 4]
}

test "a second line is in its detail's record just when a wrap would be" {
  between = each("", "w", " n", "wt bb N ", "bt", "tN", "t", "S", "?", "tw", "ntnbS")
  (second, wrap) = (assembled("Nd{between}s"), assembled("Nd{between}w"))
  expect second.records == wrap.records and second.loose == wrap.loose
}

test "a further second line ends the record, and has no row" {
  found = assembled("sdwswbswsds")
  expect found.records.values() == [[1, 2, 3, 4], [9, 10]]
  expect found.loose == [0, 6, 7, 8]
}

test "a second line parts a total from a banner, as any data does" {
  expect assembled("dbstw").loose == [4]
}
