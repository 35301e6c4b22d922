// A heading's label may be an ordinary word, so the wrap "STORE UPRIGHT" scores well against the
// heading "STORE 12 EAST". A line that could be part of a record has to use that word as a label
// too.
import ./scores { Fit, Outline }

pub fn casts_doubt(line: Outline, best: Fit, rival: Fit) -> Bool {
  best.mark.role.is_heading()
    and rival.is_good_as_data()
    and not rival.mark.role.is_heading()
    and best.mark.outline.label is some(label)
    and line.label?.text != label.text
}
