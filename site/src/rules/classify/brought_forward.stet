// A line that repeats a total isn't taken for data. That's how BROUGHT FORWARD answers CARRIED
// FORWARD, and as a row it would count the last page's items twice.
import ../printout { Line }
import ../role { Role }
import ../shape { Shape }
import ./scores { layout_score }

// Whether each line has a role of data, but has the layout and the figures of a total that's
// printed since the last data.
pub fn repeats(lines: [Line], roles: [Role?]) -> List<Bool> {
  var is_repeat = List.filled(lines.size, false), totals = Map<List<Text>, Int>()
  for i, given in roles {
    role = given else continue
    if role == :total { totals[figures_of(lines[i])] = i }
    if totals.is_empty() or not role.is_data() { continue }

    figures = figures_of(lines[i])
    is_repeat[i] = not figures.is_empty()
      and totals.get(figures) is some(total)
      and layout_score(Shape(lines[i]), Shape(lines[total])) == 100

    // A heading may be part of the banner between the two.
    if not is_repeat[i] and not role.is_heading() { totals.clear() }
  }

  is_repeat
}

// The numbers that follow a line's first phrase, which may be a label such as "TO PAGE 2".
fn figures_of(line: Line) -> List<Text> {
  phrases = shape.phrases_in(line)
  phrases[min(1, phrases.size)..]
    .flat_map(phrase => phrase.filter(word => word.texture == :number))
    .map(word => line.between(word.start, word.end))
}
