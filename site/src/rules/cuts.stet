// Finds the column edges that run through a number or a word.
import ./currency
import ./printout { Line, is_letter }

// This much can be printed before a number's first digit.
const longest_lead = "- $ .".size

pub type Through = number | word
pub data Cut { edge: Int, through: Through }

pub fn in_line(line: Line, edges: [Int]) -> List<Cut> {
  claim every edge in edges {
    if is_inside_number(line, edge) { result.has(Cut { edge, through: :number }) }
  }

  // An edge beside a space is only said to cut a number if there's a sign near it, and one between
  // two spaces never is.
  claim every cut in result {
    (left, right) = (line.chars[cut.edge - 1], line.chars[cut.edge])
    if cut.through == :number and (left == ' ' or right == ' ') {
      left != right
        and any at in cut.edge - 5..=cut.edge + 2 { line.at(at) is '-' | '(' | ')' | 'C' }
    }
  }

  var found = List<Cut>()
  for edge in edges {
    if not 0 < edge < line.chars.size { continue }
    if splits_number(line, edge) {
      found.push(Cut { edge, through: :number })
    } else if is_letter(line.at(edge - 1)) and is_letter(line.at(edge)) {
      found.push(Cut { edge, through: :word })
    }
  }

  found
}

pub spec fn is_inside_number(line: Line, edge: Int) -> Bool {
  opaque
  is_inside_digits(line, edge) or parts_sign(line, edge) or parts_spaced_sign(line, edge)
}

// Whether an edge is between a credit's digits and its sign, as in 12-, 12CR, -12 or (12).
spec fn parts_sign(line: Line, edge: Int) -> Bool {
  if not 0 < edge < line.chars.size { return false }
  (left, right) = (line.chars[edge - 1], line.chars[edge])
  (left is '0'..='9' and (right is '-' | ')' or (right == 'C' and line.chars.get(edge + 1) == 'R')))
    or (right is '0'..='9'
      and left is '-' | '('
      and (edge == 1 or line.chars[edge - 2] is ' ' | '$'))
}

// Whether an edge is on either side of the space in 12 CR, or in a 12 - that no word follows.
spec fn parts_spaced_sign(line: Line, edge: Int) -> Bool {
  0 < edge < line.chars.size and any space in edge - 1..=edge {
    (first, second, third) = (line.at(space + 1), line.at(space + 2), line.at(space + 3))
    line.at(space - 1) is '0'..='9'
      and line.at(space) == ' '
      and (first, second, third) is ('C', 'R', ' ') | ('-', ' ', ' ')
  }
}

// Whether an edge is between two digits, which may have a comma or a point between them.
spec fn is_inside_digits(line: Line, edge: Int) -> Bool {
  any first in edge - 2..edge {
    any last in edge..=first + 2 {
      0 <= first
        and last < line.chars.size
        and line.chars[first] is '0'..='9'
        and line.chars[last] is '0'..='9'
        and (last == first + 1 or line.chars[first + 1] is ',' | '.')
    }
  }
}

// A number includes its sign, since a credit that's parted from its minus reads as a debit.
pub fn splits_number(line: Line, edge: Int) -> Bool {
  for start in edge - longest_lead..edge {
    if sign_after(line, start) is some(last) and edge <= last { return true }
    if digit_after(line, start) is some(last) and edge <= last { return true }
  }

  (before, left) = (line.at(edge - 2), line.at(edge - 1))
  (right, after) = (line.at(edge), line.at(edge + 1))
  if left.is_digit() {
    return right.is_digit()
      or right is '-' | ')' | '%'
      or (is_separator(right) and after.is_digit())
      or (right == 'C' and after == 'R')
  }

  if before.is_digit() {
    return (is_separator(left) and right.is_digit()) or (left == 'C' and right == 'R')
  }

  // After a letter, a dash or a point is part of a code such as HB-1001, and isn't a sign.
  is_prefix(left)
    and not is_letter(before)
    and (right.is_digit() or (is_prefix(right) and after.is_digit()))
}

// If a credit's last digit is at `digit`, returns where its sign's last character is.
fn sign_after(line: Line, digit: Int) -> Int? {
  if not line.at(digit).is_digit() { return none }
  var at = digit + 1
  if line.at(at) == '.' { at += 1 }
  if line.at(at) == ' ' { at += 1 }
  match (line.at(at), line.at(at + 1), line.at(at + 2)) {
    ('C', 'R', ' ') => at + 1
    (')', _, _) => at
    // The dash in "01 - NORTH" is no sign.
    ('-', ' ', next) if line.at(at - 1) != ' ' or not is_letter(next) => at
    else => none
  }
}

// If a credit begins with a sign at `sign`, as -$ .50 does, returns where its first digit is.
fn digit_after(line: Line, sign: Int) -> Int? {
  if line.at(sign) is not '-' | '(' or line.at(sign - 1) != ' ' { return none }
  var at = sign + 1

  // The dash in "BOLT - 12" is no sign.
  if line.at(at) == ' ' and line.at(sign - 2) == ' ' { at += 1 }
  if currency.is_readable(line.at(at)) {
    at += if line.at(at + 1) == ' ' { 2 } else { 1 }
  }

  if line.at(at) == '.' { at += 1 }
  if line.at(at).is_digit() { at } else { none }
}

fn is_separator(c: Char) -> Bool { c is ',' | '.' | '/' | ':' | '-' }
fn is_prefix(c: Char) -> Bool { c is '-' | '+' | '(' | '.' or currency.is_readable(c) }
