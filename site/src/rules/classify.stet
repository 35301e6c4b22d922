// Gives each line the role of the example that it's most like, or says that it can't.
import ./classify/scores { Fit, Mark, Outline, layout_score, least_score, score }
import ./classify/shared_words
import ./printout { Line }
import ./role { Example, Role }
import ./shape { Shape }

// Two roles that score as near as this are too close to call.
const too_close = 5

// `example` is a position in the list of examples.
pub type Verdict = blank | known(role: Role, example: Int) | unlike_any | torn(Role, Role)

pub fn Verdict.role(self) -> Role? {
  if self is :known(role, _) { role } else { none }
}

pub fn Verdict.is_unrecognized(self) -> Bool { self is :unlike_any | :torn(_, _) }

pub fn classify(lines: [Line], examples: [Example]) -> List<Verdict> {
  claim result.size == lines.size
  claim every i in 0..lines.size { is_fair(result[i], lines[i], examples) }

  marks = examples.map(example => Mark(example))
  verdicts = lines.map(line => verdict_for(line, examples, marks))
  is_repeat = repeats_of_totals(lines, verdicts)
  List.filled_by(lines.size, i => match verdicts[i] {
    :known(role, at) if is_repeat[i] and examples[at].text != lines[i].text => :torn(:total, role)
    else => verdicts[i]
  })
}

// Whether each line was taken for data, but has the layout and the figures of a total that's
// printed since the last data. That's how BROUGHT FORWARD answers CARRIED FORWARD.
fn repeats_of_totals(lines: [Line], verdicts: [Verdict]) -> List<Bool> {
  var repeats = List.filled(lines.size, false), totals = Map<List<Text>, Int>()
  for i, verdict in verdicts {
    role = verdict.role() else continue
    if role == :total { totals[shape.figures_of(lines[i])] = i }
    if totals.is_empty() or not role.is_data() { continue }

    figures = shape.figures_of(lines[i])
    repeats[i] = not figures.is_empty()
      and totals.get(figures) is some(total)
      and layout_score(Shape(lines[i]), Shape(lines[total])) == 100

    // A heading may be part of the banner between the two.
    if not repeats[i] and not role.is_heading() { totals.clear() }
  }

  repeats
}

// Only an empty line is called blank, a role always comes from an example, and a line that was
// marked has the role that it was marked with.
pub spec fn is_fair(verdict: Verdict, line: Line, examples: [Example]) -> Bool {
  was_marked = any example in examples { example.text == line.text }
  match verdict {
    :blank => line.chars.size == 0
    :known(role, at) => 0 <= at < examples.size
      and examples[at].role == role
      and (examples[at].text == line.text or not was_marked)
    :unlike_any | :torn(_, _) => not was_marked
  }
}

fn verdict_for(line: Line, examples: [Example], marks: [Mark]) -> Verdict {
  claim is_fair(result, line, examples)

  if line.is_blank() { return :blank }
  if examples.find_where(example => example.text == line.text) is some(marked) {
    return :known(examples[marked].role, marked)
  }

  outline = Outline(line)
  fits = marks.map(mark => Fit { mark, points: score_among(outline, mark, marks) })
  at = fits.find_max_by(fit => fit.points) else return :unlike_any
  best = fits[at]
  if not best.is_good() { return :unlike_any }

  for rival in fits {
    if rival.mark.role != best.mark.role and casts_doubt(outline, best, rival, fits) {
      return :torn(best.mark.role, rival.mark.role)
    }
  }

  :known(examples[at].role, at)
}

// A mark counts for nothing if another shows that the line isn't of its kind.
fn score_among(line: Outline, mark: Mark, marks: [Mark]) -> Int {
  points = score(line, mark)
  if points < least_score - too_close { return 0 }

  is_ruled_out =
    marks.any(rival => rules_out(line, mark, rival) or shared_words.rules_out(line, mark, rival))
  if is_ruled_out { 0 } else { points }
}

// Whether the line could as well be of the rival's kind, though `best` is the best of its `fits`.
fn casts_doubt(line: Outline, best: Fit, rival: Fit, fits: [Fit]) -> Bool {
  rival.points >= best.points - too_close
    or shared_words.casts_doubt(line, best, rival, fits)
    or may_be_chance(line, best, rival)
}

fn rules_out(line: Outline, mark: Mark, rival: Mark) -> Bool {
  (own, other) = (mark.outline.shape, rival.outline.shape)
  match (mark.role, rival.role) {
    // An item whose figures are blank is too short to be a detail, but begins as one.
    (:heading | :subheading, :detail | :second_line) => mark.outline.heading_label.is_empty()
      and line.shape.opening_fit(other) > line.shape.opening_fit(own)
    // Once such an item is marked, a heading may line up with all that it has.
    (:detail, :heading | :subheading) => not own.has_lone_figure()
      and line.shape.opening_fit(own) == 0
      and line.shape.opening_fit(other) > 0
      and score(line, rival) >= least_score
    else => false
  }
}

// Whether data of the rival's kind could be this like the best mark. Then a higher score isn't
// enough to keep a line that has the shape of data out of its row.
fn may_be_chance(line: Outline, best: Fit, rival: Fit) -> Bool {
  label = best.mark.outline.heading_label
  match best.mark.role {
    :heading | :subheading => rival.is_good_as_data()
      and not rival.mark.role.is_heading()
      and label != ""
      and line.heading_label != label
    // A credit's sign can push an item's figures out of line, but its code stays where it was.
    :second_line => rival.mark.role == :detail
      and line.shape.starts_with_first_of(rival.mark.outline.shape)
      and not line.shape.starts_at_field_of(best.mark.outline.shape)
    else => false
  }
}
