// Gives each line the role of the example that it's most like, or says that it can't.
import ./headings { without_continued }
import ./printout { Line }
import ./role { Example, Role }
import ./shape { Shape }

// A line that lines up with an example scores up to 100, and one that shares its words scores more.
const least_score = 60
const same_words = 30

// Two roles that score as near as this are too close to call.
const too_close = 5

// A centered title moves a little when its date gets longer.
const drift = 4

// `example` is a position in the list of examples.
pub type Verdict = blank | known(role: Role, example: Int) | unlike_any | torn(Role, Role)

pub fn Verdict.role(self) -> Role? {
  if self is :known(role, _) { role } else { none }
}

pub fn Verdict.is_unrecognized(self) -> Bool { self is :unlike_any | :torn(_, _) }

type Outline { shape: Shape, text: Text, colon_label: Text, heading_label: Text }

fn Outline.new(printed: Line) -> Outline {
  line = without_continued(printed)
  found = Shape(line)
  var colon_label = "", heading_label = ""
  if found.fields.first() is some(field) {
    colon_label = line.between(0, shape.colon_label_end(line, field) else 0)
    heading_label = line.between(0, shape.heading_label_end(line, field) else 0)
  }

  Outline { shape: found, text: line.text.trim(), colon_label, heading_label }
}

// An example, as lines are compared with it.
type Mark { role: Role, outline: Outline, phrasing: List<Text> }

fn Mark.new(example: Example) -> Mark {
  outline = Outline(Line(example.text))
  Mark { role: example.role, phrasing: shape.phrasing(outline.text), outline }
}

pub fn classify(lines: [Line], examples: [Example]) -> List<Verdict> {
  claim result.size == lines.size
  claim every i in 0..lines.size { is_fair(result[i], lines[i], examples) }

  marks = examples.map(example => Mark(example))
  verdicts = lines.map(line => verdict_for(line, examples, marks))
  is_repeat = repeats_of_totals(lines, verdicts)
  List.filled_by(lines.size, i => match verdicts[i] {
    :known(role, at) if is_repeat[i] and examples[at].text != lines[i].text => :torn(:total, role)
    else => verdicts[i]
  })
}

// Whether each line was taken for data, but has the layout and the figures of a total that's
// printed since the last data. That's how BROUGHT FORWARD answers CARRIED FORWARD.
fn repeats_of_totals(lines: [Line], verdicts: [Verdict]) -> List<Bool> {
  var repeats = List.filled(lines.size, false), totals = Map<List<Text>, Int>()
  for i, verdict in verdicts {
    role = verdict.role() else continue
    if role == :total { totals[shape.figures_of(lines[i])] = i }
    if totals.is_empty() or not role.is_data() { continue }

    figures = shape.figures_of(lines[i])
    repeats[i] = not figures.is_empty()
      and totals.get(figures) is some(total)
      and layout_score(Shape(lines[i]), Shape(lines[total])) == 100

    // A heading may be part of the banner between the two.
    if not repeats[i] and role is not :heading | :subheading { totals.clear() }
  }

  repeats
}

// Only an empty line is called blank, a role always comes from an example, and a line that was
// marked has the role that it was marked with.
pub spec fn is_fair(verdict: Verdict, line: Line, examples: [Example]) -> Bool {
  was_marked = any example in examples { example.text == line.text }
  match verdict {
    :blank => line.chars.size == 0
    :known(role, at) => 0 <= at < examples.size
      and examples[at].role == role
      and (examples[at].text == line.text or not was_marked)
    :unlike_any | :torn(_, _) => not was_marked
  }
}

fn verdict_for(line: Line, examples: [Example], marks: [Mark]) -> Verdict {
  claim is_fair(result, line, examples)

  if line.is_blank() { return :blank }
  if examples.find_where(example => example.text == line.text) is some(marked) {
    return :known(examples[marked].role, marked)
  }

  outline = Outline(line)
  scores = marks.map(mark => score_among(outline, mark, marks))
  best = scores.find_max_by(points => points) else return :unlike_any
  if scores[best] < least_score { return :unlike_any }

  for i, rival in marks {
    if rival.role == marks[best].role { continue }
    if scores[i] >= scores[best] - too_close or may_be_chance(outline, marks, scores, best, i) {
      return :torn(marks[best].role, rival.role)
    }
  }

  :known(examples[best].role, best)
}

// A mark counts for nothing if another shows that the line isn't of its kind.
fn score_among(line: Outline, mark: Mark, marks: [Mark]) -> Int {
  points = score(line, mark.outline, mark.role)
  if points < least_score - too_close or marks.any(rival => rules_out(line, mark, rival)) {
    0
  } else {
    points
  }
}

fn rules_out(line: Outline, mark: Mark, rival: Mark) -> Bool {
  (own, other) = (mark.outline.shape, rival.outline.shape)
  match (mark.role, rival.role) {
    // An item whose figures are blank is too short to be a detail, but begins as one.
    (:heading | :subheading, :detail | :second_line) => mark.outline.heading_label.is_empty()
      and line.shape.opening_fit(other) > line.shape.opening_fit(own)
    // Once such an item is marked, a heading may line up with all that it has.
    (:detail, :heading | :subheading) => not own.has_lone_figure()
      and line.shape.opening_fit(own) == 0
      and line.shape.opening_fit(other) > 0
      and heading_score(line, rival.outline) >= least_score
    // A heading may be a bare number, as a date is.
    (:header | :footer | :note, :heading | :subheading) if line.shape.is_wordless => has_same_form(
      line, rival.outline,
    )
      and not has_same_form(line, mark.outline)
      and heading_score(line, rival.outline) >= least_score
    // The words that it shares prove nothing, once she has marked data that has them too.
    (:header | :footer | :note, _) => rival.role.is_data()
      and not line.shape.is_wordless
      and line.shape.wording.all(word => other.wording.has(word) or not own.wording.has(word))
      and score(line, rival.outline, rival.role) >= least_score
      and not says_the_same(line, mark)
      and not is_reprint(line, mark, rival)
    else => false
  }
}

// Whether data of the rival's kind could be this like the best mark. Then a higher score isn't
// enough to keep a line that has the shape of data out of its row.
fn may_be_chance(line: Outline, marks: [Mark], scores: [Int], best: Int, other: Int) -> Bool {
  (label, rival) = (marks[best].outline.heading_label, marks[other])
  is_like_data = rival.role.is_data() and scores[other] >= least_score
  match marks[best].role {
    :header | :footer | :note => {
      if not is_like_data and not begins_as_item(line, rival) { return false }
      for i, mark in marks {
        is_like_it = mark.role is :header | :footer | :note and scores[i] >= least_score
        if is_like_it and is_reprint(line, mark, rival) { return false }
      }

      true
    }
    :heading | :subheading => is_like_data
      and rival.role is not :heading | :subheading
      and label != ""
      and line.heading_label != label
    // A credit's sign can push an item's figures out of line, but its code stays where it was.
    :second_line => rival.role == :detail
      and line.shape.starts_with_first_of(rival.outline.shape)
      and not line.shape.starts_at_field_of(marks[best].outline.shape)
    :detail | :wrap | :total => false
  }
}

fn begins_as_item(line: Outline, mark: Mark) -> Bool {
  mark.role == :detail
    and line.shape.begins_with_code()
    and line.shape.opening_fit(mark.outline.shape) == 100
}

// Whether more than some shared words makes the line a header, a footer or a note like the mark,
// and not data like the rival.
fn is_reprint(line: Outline, mark: Mark, rival: Mark) -> Bool {
  // A figure in a description is like a page number, so there the two have to line up as well.
  if line.shape.is_wordless {
    return has_same_form(line, mark.outline)
      and (rival.role is :heading | :subheading
        or layout_score(line.shape, mark.outline.shape) >= least_score)
  }

  has_further_field = line.shape.fields.size > rival.outline.shape.fields.size
    and layout_score(line.shape, mark.outline.shape) == 100
  has_further_field
    or (has_colon_label_of(line, mark.outline) and not has_colon_label_of(line, rival.outline))
    or (says_the_same(line, mark) and not says_the_same(line, rival))
}

fn says_the_same(line: Outline, mark: Mark) -> Bool { shape.phrasing(line.text) == mark.phrasing }

fn has_colon_label_of(line: Outline, example: Outline) -> Bool {
  not example.colon_label.is_empty() and line.colon_label == example.colon_label
}

// Two dates or page numbers differ only by their digits and their months.
fn has_same_form(line: Outline, example: Outline) -> Bool {
  line.shape.wording == example.shape.wording
    and punctuation(line.text) == punctuation(example.text)
}

fn punctuation(text: Str) -> List<Char> {
  text.char_list().filter(c => c != ' ' and not c.is_digit() and not printout.is_letter(c))
}

fn score(line: Outline, example: Outline, role: Role) -> Int {
  match role {
    :header | :footer | :note => boilerplate_score(line, example)
    :heading | :subheading => heading_score(line, example)
    :detail => detail_score(line.shape, example.shape)
    :second_line => second_line_score(line.shape, example.shape)
    :wrap => wrap_score(line.shape, example.shape)
    :total => total_score(line.shape, example.shape)
  }
}

// These lines stay out of the table, so lining up is never enough. They have to say the same thing.
fn boilerplate_score(line: Outline, example: Outline) -> Int {
  if (line.shape.indent - example.shape.indent).abs() > drift { return 0 }
  if (line.shape.fields.size - example.shape.fields.size).abs() > 1 { return 0 }

  shared = line.shape.shared_wording(example.shape)
  if shared < least_score and not has_colon_label_of(line, example) { return 0 }

  // The layout counts too, so that a detail that happens to use a banner's words is still a detail.
  same_words + (max(shared, least_score) + layout_score(line.shape, example.shape)) / 2
}

fn heading_score(line: Outline, example: Outline) -> Int {
  if line.shape.says_total() and not example.shape.says_total() { return 0 }
  shift = (line.shape.indent - example.shape.indent).abs()
  if example.heading_label.is_empty() {
    return if shift == 0 and line.colon_label.is_empty() {
      layout_score(line.shape, example.shape)
    } else {
      0
    }
  }

  // A detail may begin with the same word, but it has more fields.
  has_label =
    line.heading_label == example.heading_label or line.text.starts_with("{example.heading_label} ")
  if shift > drift or not has_label or line.shape.fields.size > example.shape.fields.size + 1 {
    return 0
  }

  same_words + (100 + layout_score(line.shape, example.shape)) / 2
}

// Column titles and totals line up with details too, and neither should become a row.
fn detail_score(line: Shape, example: Shape) -> Int {
  if example.has_digits() and not line.has_digits() { return 0 }
  if line.says_total() and not example.says_total() and example.alignment_with(line) < 100 {
    return 0
  }

  if example.alignment_with(line) <= 50 { return 0 }

  layout_score(line, example)
}

// A long wrap is one field, but may have a word under each of the example's.
fn second_line_score(line: Shape, example: Shape) -> Int {
  if line.fields.size == 1 and example.fields.size > 1 { return 0 }

  detail_score(line, example)
}

// A detail whose figures are blank has a field that no wrap has, and mustn't be joined to another.
fn wrap_score(line: Shape, example: Shape) -> Int {
  if line.says_total() or line.indent < example.indent or line.alignment_with(example) < 70 {
    return 0
  }

  // The later words of a description fall anywhere, so a banner may well start under one of them.
  if not line.starts_at_field_of(example) { return 0 }

  layout_score(line, example)
}

fn total_score(line: Shape, example: Shape) -> Int {
  is_named_alike =
    (line.says_total() and example.says_total()) or line.wording.first() == example.wording.first()
  if not is_named_alike { return 0 }

  // A description may say TOTAL too, but its figures don't stand apart, or an item's code is first.
  if example.has_figure_apart() and not line.has_figure_apart() { return 0 }
  if line.begins_with_code() and not example.begins_with_code() { return 0 }

  // Details may be laid out just as totals are, and then only the words tell them apart.
  layout = layout_score(line, example)
  if layout == 100 and line.wording == example.wording and not line.is_wordless {
    return same_words + layout
  }

  // Its label may start anywhere, so the name makes up for one field that doesn't line up.
  min(layout + 15, 100)
}

// A stray field counts for more than a missing one, since reports often leave a value blank.
fn layout_score(line: Shape, example: Shape) -> Int {
  (2 * line.alignment_with(example) + example.alignment_with(line)) / 3
}
