// Each letter is a line: a detail, a wrap, a banner, a total, one of two headings, or unrecognized.
fn assembled(letters: Str) -> Assembly {
  var verdicts = List<Verdict>(), titles = List<Title?>()
  for letter in letters.chars {
    verdicts.push(match letter {
      'd' => :known(:detail, 0)
      'w' => :known(:wrap, 0)
      'b' => :known(:header, 0)
      't' => :known(:total, 0)
      'N' | 'S' => :known(:heading, 0)
      ' ' => :blank
      else => :unlike_any
    })

    titles.push(
      if letter is 'N' | 'S' { Title { level: :heading, cells: ["{letter}"] } } else { none }
    )
  }

  assemble(verdicts, titles)
}

test "a record goes on past a page's total, its banner and its repeated heading" {
  found = assembled("Ndwt bb N wd")
  expect found.records.values() == [[1, 2, 10], [11]]
  expect found.loose.is_empty()
}

test "a wrap after a new heading, a total or an unrecognized line is reported" {
  expect assembled("NdbSw").loose == [4]
  expect assembled("dtw").loose == [2]
  expect assembled("d?w").loose == [1, 2]
}
