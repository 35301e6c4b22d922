// Gives each line the role of the mark that it's most like, or says that it can't. The steps are in
// this order, and each name is that of a file in classify/.
//
// 1. An empty line is blank, and a marked line keeps its mark whatever follows.
// 2. The line is scored against each mark, by scores.
// 3. A mark is ruled out if another shows that the line isn't of its kind, by blank_figures or
//    shared_words.
// 4. The best mark that's left gives the role, if it scores well enough.
// 5. The line is torn if a mark of another role casts doubt on that, by scoring nearly as well, or
//    by shared_words, heading_labels or item_codes.
// 6. Once all the lines have their roles, data is torn if it repeats a total, by brought_forward.
import ./classify/blank_figures
import ./classify/brought_forward
import ./classify/heading_labels
import ./classify/item_codes
import ./classify/scores { Fit, Mark, Outline, least_score, score }
import ./classify/shared_words
import ./printout { Line }
import ./role { Example, Role }

// Two roles that score as near as this are too close to call.
const too_close = 5

// `example` is a position in the list of examples.
pub type Verdict = blank | known(role: Role, example: Int) | unlike_any | torn(Role, Role)

pub fn Verdict.role(self) -> Role? {
  if self is :known(role, _) { role } else { none }
}

pub fn Verdict.is_unrecognized(self) -> Bool { self is :unlike_any | :torn(_, _) }

pub fn classify(lines: [Line], examples: [Example]) -> List<Verdict> {
  claim result.size == lines.size
  claim every i in 0..lines.size { is_fair(result[i], lines[i], examples) }

  marks = examples.map(example => Mark(example))
  verdicts = lines.map(line => verdict_for(line, examples, marks))
  is_repeat = brought_forward.repeats(lines, verdicts.map(verdict => verdict.role()))
  List.filled_by(lines.size, i => match verdicts[i] {
    :known(role, at) if is_repeat[i] and examples[at].text != lines[i].text => :torn(:total, role)
    else => verdicts[i]
  })
}

// Only an empty line is called blank, a role always comes from an example, and a line that was
// marked has the role that it was marked with.
pub spec fn is_fair(verdict: Verdict, line: Line, examples: [Example]) -> Bool {
  was_marked = any example in examples { example.text == line.text }
  match verdict {
    :blank => line.chars.size == 0
    :known(role, at) => 0 <= at < examples.size
      and examples[at].role == role
      and (examples[at].text == line.text or not was_marked)
    :unlike_any | :torn(_, _) => not was_marked
  }
}

fn verdict_for(line: Line, examples: [Example], marks: [Mark]) -> Verdict {
  claim is_fair(result, line, examples)

  if line.is_blank() { return :blank }
  if examples.find_where(example => example.text == line.text) is some(marked) {
    return :known(examples[marked].role, marked)
  }

  outline = Outline(line)
  fits = marks.map(mark => Fit { mark, points: score_among(outline, mark, marks) })
  at = fits.find_max_by(fit => fit.points) else return :unlike_any
  best = fits[at]
  if not best.is_good() { return :unlike_any }

  for rival in fits {
    if rival.mark.role != best.mark.role and casts_doubt(outline, best, rival, fits) {
      return :torn(best.mark.role, rival.mark.role)
    }
  }

  :known(examples[at].role, at)
}

// A mark counts for nothing if another shows that the line isn't of its kind.
fn score_among(line: Outline, mark: Mark, marks: [Mark]) -> Int {
  points = score(line, mark)

  // This is too low to win, or to come near a mark that does.
  if points < least_score - too_close { return 0 }

  is_ruled_out = marks.any(
    rival => blank_figures.rules_out(line, mark, rival) or shared_words.rules_out(line, mark, rival)
  )
  if is_ruled_out { 0 } else { points }
}

// Whether the line could as well be of the rival's kind, though `best` is the best of its `fits`.
fn casts_doubt(line: Outline, best: Fit, rival: Fit, fits: [Fit]) -> Bool {
  rival.points >= best.points - too_close
    or shared_words.casts_doubt(line, best, rival, fits)
    or heading_labels.casts_doubt(line, best, rival)
    or item_codes.casts_doubt(line, best, rival)
}
