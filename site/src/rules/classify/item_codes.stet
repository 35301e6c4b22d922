// A line that starts with an item's code isn't taken for a second line. A credit's sign can push an
// item's figures out of line with the details', but its code stays where it was.
import ./scores { Fit, Outline }

pub fn casts_doubt(line: Outline, best: Fit, rival: Fit) -> Bool {
  best.mark.role == :second_line
    and rival.mark.role == :detail
    and line.shape.has_first_word_flush_with(rival.mark.outline.shape)
    and not line.shape.starts_under_any_phrase_of(best.mark.outline.shape)
}
