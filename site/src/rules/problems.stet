// What a clerk should look at before she trusts the table.
import ./cuts { Cut }
import ./extraction { Extraction, kept_cells }
import ./printout { Line }
import ./recipe { Band, band_of }
import ./totals { Check }
import ./classify { Verdict }

pub type Fault =
  | unrecognized
  | stranded
  | empty_heading
  | cut(Band, Cut)
  | not_a_number(field: Int)
  | mismatch(first: Check)

// A fault, and all the lines that have it.
pub data Problem { fault: Fault, lines: List<Int> }

pub fn find(lines: [Line], found: Extraction, checks: [Check]) -> List<Problem> {
  loose = found.assembly.loose
  var problems: List<Problem> = [
    Problem { fault: :unrecognized, lines: loose.filter(i => found.verdicts[i].is_unrecognized()) },
    Problem { fault: :stranded, lines: loose.filter(i => not found.verdicts[i].is_unrecognized()) },
    Problem { fault: :empty_heading, lines: empty_headings(lines, found) },
  ]
  for band in Band.all {
    for cut, cut_lines in lines_by_cut(
      lines,
      found.verdicts,
      band,
      found.layouts.of(band).edges(),
    ) {
      problems.push(Problem { fault: :cut(band, cut), lines: cut_lines })
    }
  }

  for i, field in found.fields {
    if field.is_number {
      problems.push(Problem { fault: :not_a_number(i), lines: unreadable(found, i) })
    }
  }

  for _, wrong in checks.filter(check => not check.agrees()).group_by(check => check.field) {
    problems.push(Problem { fault: :mismatch(wrong[0]), lines: wrong.map(check => check.line) })
  }

  problems.filter(problem => not problem.lines.is_empty())
}

// A heading that's printed in a new way can fall wholly under the label that's left out.
fn empty_headings(lines: [Line], found: Extraction) -> List<Int> {
  var empty = List<Int>()
  for i, line in lines {
    band = band_of(found.verdicts[i]) else continue
    if band == :detail or found.layouts.of(band).kept().is_empty() { continue }
    if kept_cells(band.as_read(line), found.layouts.of(band)).all(cell => cell.is_empty()) {
      empty.push(i)
    }
  }

  empty
}

fn lines_by_cut(
  lines: [Line],
  verdicts: [Verdict],
  band: Band,
  edges: [Int],
) -> Map<Cut, List<Int>> {
  // Every line that goes into a row is tried against every edge.
  claim if band == :detail { are_flagged(result, lines, verdicts, edges, lines.size) }

  var by_cut = Map<Cut, List<Int>>()
  for i, line in lines {
    invariant if band == :detail { are_flagged(by_cut, lines, verdicts, edges, i) }

    if band_of(verdicts[i]) != band { continue }
    found = cuts.in_line(band.as_read(line), edges)
    for done, cut in found {
      invariant if band == :detail { are_flagged(by_cut, lines, verdicts, edges, i) }
      invariant every k in 0..done { by_cut.get(found[k]) is some(flagged) and flagged.has(i) }

      by_cut.get_or_insert(cut, []).push(i)
    }
  }

  by_cut
}

// Whether each detail or wrap above line `end` is listed under every edge that parts its digits.
spec fn are_flagged(
  by_cut: Map<Cut, List<Int>>,
  lines: [Line],
  verdicts: [Verdict],
  edges: [Int],
  end: Int,
) -> Bool {
  every i in 0..end {
    every edge in edges {
      if verdicts[i] is :known(:detail | :wrap, _) and cuts.is_inside_digits(lines[i], edge) {
        by_cut.get(Cut { edge, through: :number }) is some(flagged) and flagged.has(i)
      }
    }
  }
}

fn unreadable(found: Extraction, field: Int) -> List<Int> {
  found.rows.filter_map(row => {
    cell = row.cells[field]
    if cell.amount is none and not cell.text.is_empty() { row.lines[0] } else { none }
  })
}

// The nearest place between its neighbors where an edge would part no two characters, on any line.
pub fn clear_position(lines: [Line], found: Extraction, band: Band, edge: Int) -> Int? {
  chosen = found.layouts.of(band)
  column = chosen.column_at(edge)
  first = chosen.columns[max(column - 1, 0)].start + 1
  var clear =
    List.filled_by(max(chosen.end_of(column, printout.width_of(lines)) - first, 0), i => first + i)
  for i, line in lines {
    if band_of(found.verdicts[i]) != band { continue }
    as_read = band.as_read(line)
    clear.retain(at => as_read.at(at - 1) == ' ' or as_read.at(at) == ' ')
  }

  clear.min_by(at => (at - edge).abs())
}
