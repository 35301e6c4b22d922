// An item whose figures are blank is as short as a heading with no label, and may line up with all
// that one has. How they begin tells them apart, since an item has a code and then a description.
import ./scores { Mark, Outline, least_score, score }

pub fn rules_out(line: Outline, mark: Mark, rival: Mark) -> Bool {
  (own, other) = (mark.outline.shape, rival.outline.shape)
  match (mark.role, rival.role) {
    // A line that begins more as an item does isn't a heading.
    (:heading | :subheading, :detail | :second_line) => mark.outline.label is none
      and line.shape.code_and_description_fit(other) > line.shape.code_and_description_fit(own)
    // Once such an item is marked, a line that begins only as the heading does isn't a detail.
    (:detail, :heading | :subheading) => not own.has_lone_figure()
      and line.shape.code_and_description_fit(own) == 0
      and line.shape.code_and_description_fit(other) > 0
      and score(line, rival) >= least_score
    else => false
  }
}
