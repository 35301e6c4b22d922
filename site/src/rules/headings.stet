// Carries headings down to the lines below them.
import ./printout { Line, is_letter, text_of }

pub type Level = heading | subheading

// `cells` are what a heading gives each row. `is_continued` means that it says "(CONTINUED)", and
// `whole` is all else that it says, but for a page number.
pub data Title { level: Level, cells: List<Text>, whole: Text = "", is_continued: Bool = false }

// What tells it from other headings. Columns that are left out may change from page to page, so
// they only count if there are no others.
fn Title.name(self) -> Text {
  if @cells.is_empty() { @whole } else { @cells.join(" ").trim() }
}

// The lines of the heading and the subheading that are in force.
pub data Section { heading: Int? = none, subheading: Int? = none }

// Returns the section that each line is in. A heading that's printed again at the top of a page
// doesn't begin a new one.
pub fn carry_down(titles: [Title?]) -> List<Section> {
  claim are_carried_down(result, titles)

  var sections = List<Section>(), current = Section {}
  for at, found in titles {
    if found is some(title) {
      match title.level {
        :heading => if not is_repeat(titles, title, current.heading) {
          current = Section { heading: at }
        }
        :subheading => if not is_repeat(titles, title, current.subheading) {
          current.subheading = at
        }
      }
    }

    sections.push(current)
  }

  sections
}

// Each line is under the latest heading, and a subheading never outlives the one that it was under.
pub spec fn are_carried_down(sections: [Section], titles: [Title?]) -> Bool {
  sections.size == titles.size and every i, section in sections {
    is_in_force(titles, :heading, section.heading, 0, i + 1)
      and is_in_force(titles, :subheading, section.subheading, section.heading else 0, i + 1)
  }
}

// Whether `line` is the latest title of its level from `start` up to `end`, not counting its
// repeats.
spec fn is_in_force(titles: [Title?], level: Level, line: Int?, start: Int, end: Int) -> Bool {
  match line {
    none => every i in start..end { titles[i]?.level != some(level) }
    some(at) => start <= at < end and titles[at]?.level == some(level) and every i in at + 1..end {
      if titles[i] is some(later) and later.level == level { is_repeat(titles, later, line) }
    }
  }
}

// A heading that says it's continued may be cut short, as to its code alone. One that only adds a
// bare CONT is a repeat too.
fn is_repeat(titles: [Title?], title: Title, earlier_line: Int?) -> Bool {
  // The claims above call this too, so they'd hold even if it never found a repeat.
  claim if earlier_line is some(line) and titles[line] is some(same) and same.cells == title.cells {
    result or (title.cells.is_empty() and title.whole != same.whole)
  }

  at = earlier_line else return false
  earlier = titles[at] else return false
  if title.name() == earlier.name() { return true }

  (was, now) = ("{earlier.name()} ", "{title.name()} ")
  (title.is_continued and unadorned(was).starts_with(unadorned(now)))
    or bare_markers.any(marker => now.replace(" {marker} ", " ") == was)
}

// A marker may leave a dash or a star behind, as in "NORTH  -  CONTINUED".
fn unadorned(name: Str) -> Text {
  words = name.words().list().map(word => word.trim_end_chars(ascii_set("-*.")))
  words.filter(word => not word.is_empty()).join(" ") + " "
}

// CONT alone could be short for anything, so it only counts in parentheses.
const markers: List<Text> = ["CONTINUED", "CONT'D", "CONTD", "(CONT)", "(CONT.)"]

// These count anywhere in a heading that's otherwise the same as the last.
const bare_markers: List<Text> = [
  "CONT", "CONT.", "Cont.", "cont.", "CONTINUED", "Continued", "continued", "CONT'D", "CONTD",
]

// Blanks out a "(CONTINUED)" that follows other text, and leaves the rest where it was.
pub fn without_continued(line: Line) -> Line {
  upper = line.text.upper_ascii()
  if not upper.contains("CONT") { return line }

  in_capitals = Line(upper)
  first = line.chars.find_where(is_in_word) else panic("CONT is a word")
  for start in reverse first + 1..line.chars.size {
    end = marker_end(in_capitals, start) else continue
    return line.without(marker_start(line, start), end)
  }

  line
}

// If one of the markers is at `start`, returns where it ends, with any marks that close it.
fn marker_end(line: Line, start: Int) -> Int? {
  if line.at(start) != '(' and (line.at(start) != 'C' or is_letter(line.at(start - 1))) {
    return none
  }

  rest = text_of(line.chars[start..])
  marker = try markers.first_where(marker => rest.starts_with(marker))
  var end = start + marker.size
  if is_in_word(line.at(end)) { return none }

  // It may go on, as in "(CONTINUED FROM PAGE 1)".
  source = rest[marker.size..].cut_text("  ").0.cut(')').0
  names_page = [" PAGE", " PG", " P.", " PREV"].any(word => source.contains(word))
  if source.starts_with(" FROM ") and (names_page or line.at(start - 1) == '(') {
    end += source.char_count()
  }

  if line.at(end) == '.' { end += 1 }
  var closed = end
  while line.at(closed) is ')' | ']' | '*' { closed += 1 }
  closed = past_ornaments(line, closed, 1)

  // A bare word that runs on, as in "CONTINUED CARE", is part of the name.
  if closed == end and not marker.ends_with(")") and line.at(end + 1) != ' ' {
    none
  } else {
    closed
  }
}

// Takes in the marks that open a marker, but not the dash of "GRADE A- (CONTINUED)".
fn marker_start(line: Line, word_start: Int) -> Int {
  var at = word_start - 1
  if line.at(at) is '(' | '[' {
    at -= 1
  } else if line.at(word_start) != '(' {
    while line.at(at) is '-' | '*' { at -= 1 }
  }

  at = past_ornaments(line, at, -1)
  if line.at(at) == ' ' { at -= 1 }
  if line.at(at) == ',' { at } else { at + 1 }
}

// Steps over any words such as ** or -, as far as the end of the phrase.
fn past_ornaments(line: Line, from: Int, step: Int) -> Int {
  var at = from
  loop {
    var next = if line.at(at) == ' ' { at + step } else { at }
    if not is_ornament(line.at(next)) { return at }
    while is_ornament(line.at(next)) { next += step }
    if line.at(next) != ' ' { return at }
    at = next
  }
}

fn is_ornament(c: Char) -> Bool { c is '-' | '*' | '.' | '(' | ')' }
fn is_in_word(c: Char) -> Bool { is_letter(c) or c.is_digit() }
