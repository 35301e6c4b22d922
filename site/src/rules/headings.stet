// Carries headings down to the lines below them.
import ./printout { Line, is_letter, text_of }

pub type Level = heading | subheading

// `cells` are what a heading gives each row. `is_continued` means that it says "(CONTINUED)".
pub data Title { level: Level, cells: List<Text>, is_continued: Bool = false }

// The lines of the heading and the subheading that are in force.
pub data Section { heading: Int? = none, subheading: Int? = none }

// Returns the section that each line is in. A heading that's printed again at the top of a page
// doesn't begin a new one.
pub fn carry_down(titles: [Title?]) -> List<Section> {
  claim are_carried_down(result, titles)

  var sections = List<Section>(), current = Section {}
  for at, found in titles {
    if found is some(title) {
      match title.level {
        :heading => if not is_repeat(titles, title, current.heading) {
          current = Section { heading: at }
        }
        :subheading => if not is_repeat(titles, title, current.subheading) {
          current.subheading = at
        }
      }
    }

    sections.push(current)
  }

  sections
}

// Each line is under the latest heading, and a subheading never outlives the one that it was under.
pub spec fn are_carried_down(sections: [Section], titles: [Title?]) -> Bool {
  sections.size == titles.size and every i, section in sections {
    is_in_force(titles, :heading, section.heading, 0, i + 1)
      and is_in_force(titles, :subheading, section.subheading, section.heading else 0, i + 1)
  }
}

// Whether `line` is the latest title of its level from `start` up to `end`, not counting its
// repeats.
spec fn is_in_force(titles: [Title?], level: Level, line: Int?, start: Int, end: Int) -> Bool {
  match line {
    none => every i in start..end { titles[i]?.level != some(level) }
    some(at) => start <= at < end and titles[at]?.level == some(level) and every i in at + 1..end {
      if titles[i] is some(later) and later.level == level { is_repeat(titles, later, line) }
    }
  }
}

// A heading that says it's continued may be cut short, as to its code alone. One that only adds a
// bare CONT is a repeat too.
fn is_repeat(titles: [Title?], title: Title, earlier_line: Int?) -> Bool {
  // The claims above call this too, so they'd hold even if it never found a repeat.
  claim if earlier_line is some(line) and titles[line]?.cells == some(title.cells) { result }

  at = earlier_line else return false
  earlier = titles[at] else return false
  if title.cells == earlier.cells { return true }

  (was, now) = ("{earlier.cells.join(" ").trim()} ", "{title.cells.join(" ").trim()} ")
  (title.is_continued and was.starts_with(now))
    or [" CONT ", " CONT. ", " Cont. ", " cont. "].any(marker => now.replace(marker, " ") == was)
}

// CONT alone could be short for anything, so it only counts in parentheses.
const markers: List<Text> = ["CONTINUED", "CONT'D", "CONTD", "(CONT)", "(CONT.)"]

// Blanks out a "(CONTINUED)" that follows other text, and leaves the rest where it was.
pub fn without_continued(line: Line) -> Line {
  (start, end) = find_marker(line) else return line
  before = text_of(line.chars[..start]).trim_end_chars(ascii_set(" -*,(")).text()
  after = text_of(line.chars[end..]).trim_start_chars(ascii_set(" -*.)")).text()
  if before.is_empty() { return line }

  Line(before + " ".repeat(line.chars.size - before.char_count() - after.char_count()) + after)
}

fn find_marker(line: Line) -> (Int, Int)? {
  upper = line.text.upper_ascii()
  for marker in markers {
    (before, some(after)) = upper.cut_last_text(marker) else continue
    start = before.char_count()
    end = start + marker.size
    is_inside_word = is_letter(line.at(start)) and is_letter(line.at(start - 1))
    if is_inside_word or is_letter(line.at(end)) { continue }

    // It may go on, as in "(CONTINUED FROM PAGE 1)".
    rest = if after.starts_with(" FROM ") { after.cut_text("  ").0 } else { "" }
    return (start, end + rest.char_count())
  }

  none
}
