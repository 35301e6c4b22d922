// Gives each line the role of the example that it's most like, or says that it can't.
import ./classify/scores { Mark, Outline, layout_score, least_score, score }
import ./printout { Line }
import ./role { Example, Role }
import ./shape { Shape }

// Two roles that score as near as this are too close to call.
const too_close = 5

// `example` is a position in the list of examples.
pub type Verdict = blank | known(role: Role, example: Int) | unlike_any | torn(Role, Role)

pub fn Verdict.role(self) -> Role? {
  if self is :known(role, _) { role } else { none }
}

pub fn Verdict.is_unrecognized(self) -> Bool { self is :unlike_any | :torn(_, _) }

pub fn classify(lines: [Line], examples: [Example]) -> List<Verdict> {
  claim result.size == lines.size
  claim every i in 0..lines.size { is_fair(result[i], lines[i], examples) }

  marks = examples.map(example => Mark(example))
  verdicts = lines.map(line => verdict_for(line, examples, marks))
  is_repeat = repeats_of_totals(lines, verdicts)
  List.filled_by(lines.size, i => match verdicts[i] {
    :known(role, at) if is_repeat[i] and examples[at].text != lines[i].text => :torn(:total, role)
    else => verdicts[i]
  })
}

// Whether each line was taken for data, but has the layout and the figures of a total that's
// printed since the last data. That's how BROUGHT FORWARD answers CARRIED FORWARD.
fn repeats_of_totals(lines: [Line], verdicts: [Verdict]) -> List<Bool> {
  var repeats = List.filled(lines.size, false), totals = Map<List<Text>, Int>()
  for i, verdict in verdicts {
    role = verdict.role() else continue
    if role == :total { totals[shape.figures_of(lines[i])] = i }
    if totals.is_empty() or not role.is_data() { continue }

    figures = shape.figures_of(lines[i])
    repeats[i] = not figures.is_empty()
      and totals.get(figures) is some(total)
      and layout_score(Shape(lines[i]), Shape(lines[total])) == 100

    // A heading may be part of the banner between the two.
    if not repeats[i] and not role.is_heading() { totals.clear() }
  }

  repeats
}

// Only an empty line is called blank, a role always comes from an example, and a line that was
// marked has the role that it was marked with.
pub spec fn is_fair(verdict: Verdict, line: Line, examples: [Example]) -> Bool {
  was_marked = any example in examples { example.text == line.text }
  match verdict {
    :blank => line.chars.size == 0
    :known(role, at) => 0 <= at < examples.size
      and examples[at].role == role
      and (examples[at].text == line.text or not was_marked)
    :unlike_any | :torn(_, _) => not was_marked
  }
}

fn verdict_for(line: Line, examples: [Example], marks: [Mark]) -> Verdict {
  claim is_fair(result, line, examples)

  if line.is_blank() { return :blank }
  if examples.find_where(example => example.text == line.text) is some(marked) {
    return :known(examples[marked].role, marked)
  }

  outline = Outline(line)
  scores = marks.map(mark => score_among(outline, mark, marks))
  best = scores.find_max_by(points => points) else return :unlike_any
  if scores[best] < least_score { return :unlike_any }

  for i, rival in marks {
    if rival.role == marks[best].role { continue }
    if scores[i] >= scores[best] - too_close or may_be_chance(outline, marks, scores, best, i) {
      return :torn(marks[best].role, rival.role)
    }
  }

  :known(examples[best].role, best)
}

// A mark counts for nothing if another shows that the line isn't of its kind.
fn score_among(line: Outline, mark: Mark, marks: [Mark]) -> Int {
  points = score(line, mark)
  if points < least_score - too_close or marks.any(rival => rules_out(line, mark, rival)) {
    0
  } else {
    points
  }
}

fn rules_out(line: Outline, mark: Mark, rival: Mark) -> Bool {
  (own, other) = (mark.outline.shape, rival.outline.shape)
  match (mark.role, rival.role) {
    // An item whose figures are blank is too short to be a detail, but begins as one.
    (:heading | :subheading, :detail | :second_line) => mark.outline.heading_label.is_empty()
      and line.shape.opening_fit(other) > line.shape.opening_fit(own)
    // Once such an item is marked, a heading may line up with all that it has.
    (:detail, :heading | :subheading) => not own.has_lone_figure()
      and line.shape.opening_fit(own) == 0
      and line.shape.opening_fit(other) > 0
      and score(line, rival) >= least_score
    // A heading may be a bare number, as a date is.
    (:header | :footer | :note, :heading | :subheading) if line.shape.is_wordless => has_same_form(
      line, rival.outline,
    )
      and not has_same_form(line, mark.outline)
      and score(line, rival) >= least_score
    // The words that it shares prove nothing, once she has marked data that has them too.
    (:header | :footer | :note, _) => rival.role.is_data()
      and not line.shape.is_wordless
      and line.shape.wording.all(word => other.wording.has(word) or not own.wording.has(word))
      and score(line, rival) >= least_score
      and not says_the_same(line, mark)
      and not is_reprint(line, mark, rival)
    else => false
  }
}

// Whether data of the rival's kind could be this like the best mark. Then a higher score isn't
// enough to keep a line that has the shape of data out of its row.
fn may_be_chance(line: Outline, marks: [Mark], scores: [Int], best: Int, other: Int) -> Bool {
  (label, rival) = (marks[best].outline.heading_label, marks[other])
  is_like_data = rival.role.is_data() and scores[other] >= least_score
  match marks[best].role {
    :header | :footer | :note => {
      if not is_like_data and not begins_as_item(line, rival) { return false }
      for i, mark in marks {
        is_like_it = mark.role.is_boilerplate() and scores[i] >= least_score
        if is_like_it and is_reprint(line, mark, rival) { return false }
      }

      true
    }
    :heading | :subheading =>
      is_like_data and not rival.role.is_heading() and label != "" and line.heading_label != label
    // A credit's sign can push an item's figures out of line, but its code stays where it was.
    :second_line => rival.role == :detail
      and line.shape.starts_with_first_of(rival.outline.shape)
      and not line.shape.starts_at_field_of(marks[best].outline.shape)
    :detail | :wrap | :total => false
  }
}

fn begins_as_item(line: Outline, mark: Mark) -> Bool {
  mark.role == :detail
    and line.shape.begins_with_code()
    and line.shape.opening_fit(mark.outline.shape) == 100
}

// Whether more than some shared words makes the line a header, a footer or a note like the mark,
// and not data like the rival.
fn is_reprint(line: Outline, mark: Mark, rival: Mark) -> Bool {
  // A figure in a description is like a page number, so there the two have to line up as well.
  if line.shape.is_wordless {
    return has_same_form(line, mark.outline)
      and (rival.role.is_heading() or layout_score(line.shape, mark.outline.shape) >= least_score)
  }

  has_further_field = line.shape.fields.size > rival.outline.shape.fields.size
    and layout_score(line.shape, mark.outline.shape) == 100
  has_further_field
    or (line.has_colon_label_of(mark.outline) and not line.has_colon_label_of(rival.outline))
    or (says_the_same(line, mark) and not says_the_same(line, rival))
}

fn says_the_same(line: Outline, mark: Mark) -> Bool { shape.phrasing(line.text) == mark.phrasing }

// Two dates or page numbers differ only by their digits and their months.
fn has_same_form(line: Outline, example: Outline) -> Bool {
  line.shape.wording == example.shape.wording
    and punctuation(line.text) == punctuation(example.text)
}

fn punctuation(text: Str) -> List<Char> {
  text.char_list().filter(c => c != ' ' and not c.is_digit() and not printout.is_letter(c))
}
