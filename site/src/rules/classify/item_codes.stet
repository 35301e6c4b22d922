// A line that starts with an item's code isn't taken for a second line. A credit's sign can push an
// item's figures out of line with the details', but its code stays where it was.
import ./scores { Fit, Outline }

pub fn casts_doubt(line: Outline, best: Fit, rival: Fit) -> Bool {
  best.mark.role == :second_line
    and rival.mark.role == :detail
    and line.shape.starts_with_first_of(rival.mark.outline.shape)
    and not line.shape.starts_at_field_of(best.mark.outline.shape)
}
