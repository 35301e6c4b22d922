// Sharing some words doesn't make data a page header, a footer or a note. Such boilerplate stays
// out of the table, so data that's taken for it vanishes. The rule has a part in three of the steps
// that give a line its role, which are `score`, `rules_out` and `casts_doubt`, in that order.
import unicode
import ../page_number
import ../printout { Line, is_letter }
import ../shape
import ./scores { Fit, Mark, Outline, drift, layout_score, least_score, same_words }

// Lining up with boilerplate is never enough. A line has to share its words or its label.
pub fn score(line: Outline, example: Outline) -> Int {
  if (line.shape.indent - example.shape.indent).abs() > drift { return 0 }
  if (line.shape.phrases.size - example.shape.phrases.size).abs() > 1 { return 0 }

  shared = line.shape.shared_wording(example.shape)
  if shared < least_score and not has_colon_label_of(line, example) { return 0 }

  // The layout counts too, so that a detail that happens to use a banner's words is still a detail.
  same_words + (max(shared, least_score) + layout_score(line.shape, example.shape)) / 2
}

// What a line shares with boilerplate proves nothing, once she has marked data that has it too.
pub fn rules_out(line: Outline, mark: Mark, rival: Mark) -> Bool {
  if not mark.role.is_boilerplate() or not rival.role.is_data() { return false }

  // A heading may be a bare number, as a date is.
  if line.shape.is_wordless {
    return rival.role.is_heading()
      and has_same_form(line, rival.outline)
      and not has_same_form(line, mark.outline)
      and scores.score(line, rival) >= least_score
  }

  (own, other) = (mark.outline.shape, rival.outline.shape)
  line.shape.wording.all(word => other.wording.has(word) or not own.wording.has(word))
    and scores.score(line, rival) >= least_score
    and not says_the_same(line, mark)
    and not is_reprint(line, mark, rival)
}

// A line that could be data is only boilerplate if it's a reprint of some that she marked, however
// well it scores.
pub fn casts_doubt(line: Outline, best: Fit, rival: Fit, fits: [Fit]) -> Bool {
  best.mark.role.is_boilerplate()
    and (rival.is_good_as_data() or begins_as_item(line, rival.mark))
    and not fits.any(
      fit => fit.mark.role.is_boilerplate()
        and fit.is_good()
        and is_reprint(line, fit.mark, rival.mark)
    )
}

// An item whose figures are blank scores too little as a detail, but could still be one.
fn begins_as_item(line: Outline, mark: Mark) -> Bool {
  mark.role == :detail
    and line.shape.begins_with_code()
    and line.shape.code_and_description_fit(mark.outline.shape) == 100
}

// Whether more than some shared words makes the line boilerplate like the mark, and not data like
// the rival.
fn is_reprint(line: Outline, mark: Mark, rival: Mark) -> Bool {
  // A figure in a description is like a page number, so there the two have to line up as well.
  if line.shape.is_wordless {
    return has_same_form(line, mark.outline)
      and (rival.role.is_heading() or layout_score(line.shape, mark.outline.shape) >= least_score)
  }

  // These two exceptions let its words differ, which keeps ordinary reports free of further marks.
  has_further_phrase = line.shape.phrases.size > rival.outline.shape.phrases.size
    and layout_score(line.shape, mark.outline.shape) == 100
  has_its_label =
    has_colon_label_of(line, mark.outline) and not has_colon_label_of(line, rival.outline)
  if has_further_phrase or has_its_label { return true }

  says_the_same(line, mark) and not says_the_same(line, rival)
}

fn has_colon_label_of(line: Outline, example: Outline) -> Bool {
  example.label is some(label) and label.has_colon() and line.label?.text == label.text
}

fn says_the_same(line: Outline, mark: Mark) -> Bool { full_wording(line.text) == mark.full_wording }

// All that a line says, in order, with one "#" for each date, time or number in it. Unlike its
// wording, this tells "ACME CO 2" from "ACME CO".
pub fn full_wording(text: Str) -> List<Text> {
  chars = unicode.upper(page_number.removed_from(Line(text)).text).replace(".", "").char_list()
  var parts = List<Text>(), start = 0
  for end in 0..=chars.size {
    if chars.get(end) is some(c) and is_letter(c) { continue }
    word = printout.text_of(chars[start..end])

    // That's the end of 31ST, or of 9:05A.
    is_suffix = word.size <= 2 and start > 0 and chars[start - 1].is_digit()
    is_changing = is_suffix or shape.is_calendar_word(word)
    if not is_changing and not word.is_empty() { parts.push(word) }
    if (is_changing or chars.get(end)?.is_digit() == true) and parts.last() != "#" {
      parts.push("#")
    }

    start = end + 1
  }

  parts
}

// Two dates or page numbers differ only by their digits and their months.
fn has_same_form(line: Outline, example: Outline) -> Bool {
  line.shape.wording == example.shape.wording
    and punctuation(line.text) == punctuation(example.text)
}

fn punctuation(text: Str) -> List<Char> {
  text.char_list().filter(c => c != ' ' and not c.is_digit() and not printout.is_letter(c))
}
