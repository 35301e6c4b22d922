// Finds the column edges that run through a number or a word.
import ./printout { Line, is_letter }

pub type Through = number | word
pub data Cut { edge: Int, through: Through }

pub fn in_line(line: Line, edges: [Int]) -> List<Cut> {
  claim every edge in edges {
    if is_inside_number(line, edge) { result.has(Cut { edge, through: :number }) }
  }

  // An edge that has a space on either side is never said to cut a number.
  claim every cut in result {
    if cut.through == :number {
      line.chars[cut.edge - 1] != ' ' and line.chars[cut.edge] != ' '
    }
  }

  var found = List<Cut>()
  for edge in edges {
    if not 0 < edge < line.chars.size { continue }
    if splits_number(line, edge) {
      found.push(Cut { edge, through: :number })
    } else if is_letter(line.at(edge - 1)) and is_letter(line.at(edge)) {
      found.push(Cut { edge, through: :word })
    }
  }

  found
}

pub spec fn is_inside_number(line: Line, edge: Int) -> Bool {
  opaque
  is_inside_digits(line, edge) or parts_sign(line, edge)
}

// Whether an edge is between a credit's digits and its sign, as in 12-, 12CR, -12 or (12).
spec fn parts_sign(line: Line, edge: Int) -> Bool {
  if not 0 < edge < line.chars.size { return false }
  (left, right) = (line.chars[edge - 1], line.chars[edge])
  (left is '0'..='9' and (right is '-' | ')' or (right == 'C' and line.chars.get(edge + 1) == 'R')))
    or (right is '0'..='9'
      and left is '-' | '('
      and (edge == 1 or line.chars[edge - 2] is ' ' | '$'))
}

// Whether an edge is between two digits, which may have a comma or a point between them.
spec fn is_inside_digits(line: Line, edge: Int) -> Bool {
  any first in edge - 2..edge {
    any last in edge..=first + 2 {
      0 <= first
        and last < line.chars.size
        and line.chars[first] is '0'..='9'
        and line.chars[last] is '0'..='9'
        and (last == first + 1 or line.chars[first + 1] is ',' | '.')
    }
  }
}

// A number includes its sign, since a credit that's parted from its minus reads as a debit.
fn splits_number(line: Line, edge: Int) -> Bool {
  (before, left) = (line.at(edge - 2), line.at(edge - 1))
  (right, after) = (line.at(edge), line.at(edge + 1))
  if left.is_digit() {
    return right.is_digit()
      or right is '-' | ')' | '%'
      or (is_separator(right) and after.is_digit())
      or (right == 'C' and after == 'R')
  }

  if before.is_digit() {
    return (is_separator(left) and right.is_digit()) or (left == 'C' and right == 'R')
  }

  // After a letter, a dash or a point is part of a code such as HB-1001, and isn't a sign.
  is_prefix(left)
    and not is_letter(before)
    and (right.is_digit() or (is_prefix(right) and after.is_digit()))
}

fn is_separator(c: Char) -> Bool { c is ',' | '.' | '/' | ':' | '-' }
fn is_prefix(c: Char) -> Bool { c is '-' | '+' | '(' | '.' | '$' | '£' | '€' }
