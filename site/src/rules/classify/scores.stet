// How like a marked line another line is, going by that one mark alone. This is tested through
// `classify`, in classify.tests.
import ../headings { without_continued }
import ../labels { Label }
import ../printout { Line }
import ../role { Example, Role }
import ../shape { Shape }
import ./shared_words

// A line that lines up with an example scores up to 100, and one that shares its words scores more.
pub const least_score = 60
pub const same_words = 30

// A centered title moves a little when its date gets longer.
pub const drift = 4

// A line, as it's compared with others.
pub data Outline { shape: Shape, text: Text, label: Label? }

pub fn Outline.new(printed: Line) -> Outline {
  line = without_continued(printed)
  found = Shape(line)
  Outline { shape: found, text: line.text.trim(), label: labels.opening(line, found.phrases) }
}

// An example, as lines are compared with it.
pub data Mark { role: Role, outline: Outline, full_wording: List<Text> }

pub fn Mark.new(example: Example) -> Mark {
  outline = Outline(Line(example.text))
  Mark { role: example.role, full_wording: shared_words.full_wording(outline.text), outline }
}

// A mark, and what one line scores against it.
pub data Fit { mark: read Mark, points: Int }

pub fn Fit.is_good(self) -> Bool { @points >= least_score }
pub fn Fit.is_good_as_data(self) -> Bool { @is_good() and @mark.role.is_data() }

pub fn score(line: Outline, mark: Mark) -> Int {
  example = mark.outline
  match mark.role {
    :header | :footer | :note => shared_words.score(line, example)
    :heading | :subheading => heading_score(line, example)
    :detail => detail_score(line.shape, example.shape)
    :second_line => second_line_score(line.shape, example.shape)
    :wrap => wrap_score(line.shape, example.shape)
    :total => total_score(line.shape, example.shape)
  }
}

fn heading_score(line: Outline, example: Outline) -> Int {
  if line.shape.says_total() and not example.shape.says_total() { return 0 }
  shift = (line.shape.indent - example.shape.indent).abs()
  label = example.label else {
    could_be_one = shift == 0 and line.label?.has_colon() != true
    return if could_be_one { layout_score(line.shape, example.shape) } else { 0 }
  }

  // A detail may begin with the same word, but it has more phrases.
  has_label = line.label?.text == label.text or line.text.starts_with("{label.text} ")
  if shift > drift or not has_label or line.shape.phrases.size > example.shape.phrases.size + 1 {
    return 0
  }

  same_words + (100 + layout_score(line.shape, example.shape)) / 2
}

// Column titles and totals line up with details too, and neither should become a row.
fn detail_score(line: Shape, example: Shape) -> Int {
  if example.has_digits() and not line.has_digits() { return 0 }
  if line.says_total() and not example.says_total() and example.alignment_with(line) < 100 {
    return 0
  }

  if example.alignment_with(line) <= 50 { return 0 }

  layout_score(line, example)
}

// A long wrap is one phrase, but may have a word under each of the example's.
fn second_line_score(line: Shape, example: Shape) -> Int {
  if line.phrases.size == 1 and example.phrases.size > 1 { return 0 }

  detail_score(line, example)
}

// A detail whose figures are blank has a phrase that no wrap has, and mustn't be joined to another.
fn wrap_score(line: Shape, example: Shape) -> Int {
  if line.says_total() or line.indent < example.indent or line.alignment_with(example) < 70 {
    return 0
  }

  // The later words of a description fall anywhere, so a banner may well start under one of them.
  if not line.starts_under_any_phrase_of(example) { return 0 }

  layout_score(line, example)
}

fn total_score(line: Shape, example: Shape) -> Int {
  is_named_alike =
    (line.says_total() and example.says_total()) or line.wording.first() == example.wording.first()
  if not is_named_alike { return 0 }

  // A description may say TOTAL too, but its figures don't stand apart, or an item's code is first.
  if example.has_figure_apart() and not line.has_figure_apart() { return 0 }
  if line.begins_with_code() and not example.begins_with_code() { return 0 }

  // Details may be laid out just as totals are, and then only the words tell them apart.
  layout = layout_score(line, example)
  if layout == 100 and line.wording == example.wording and not line.is_wordless {
    return same_words + layout
  }

  // Its label may start anywhere, so the name makes up for one phrase that doesn't line up.
  min(layout + 15, 100)
}

// A stray phrase counts for more than a missing one, since reports often leave a value blank.
pub fn layout_score(line: Shape, example: Shape) -> Int {
  (2 * line.alignment_with(example) + example.alignment_with(line)) / 3
}
