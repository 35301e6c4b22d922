// What a clerk should look at before she trusts the table.
import ./cuts { Cut }
import ./extraction { Extraction, Row }
import ./filling
import ./lost_text
import ./printout { Line }
import ./recipe { Band }
import ./signs
import ./spills
import ./totals { Check }
import ./classify { Verdict }

pub type Fault =
  | unrecognized
  | stranded_second_line
  | stranded_wrap
  | empty_heading
  | lost_text(Band, column: Int)
  | replaced_heading
  | overprinted
  | nothing_to_fill_from
  | cut(Band, Cut)
  | bare_signs(field: Int)
  | spill(field: Int)
  | not_a_number(field: Int)
  | mismatch(first: Check)

// A fault, and all the lines that have it.
pub data Problem { fault: Fault, lines: List<Int> }

pub fn find(lines: [Line], found: Extraction, checks: [Check]) -> List<Problem> {
  require found.verdicts.size == found.bands.size == lines.size

  // Every line that's left out of the table, and may hold data, is listed.
  claim every i, verdict in found.verdicts {
    if found.assembly.loose.has(i) {
      match verdict {
        :unlike_any | :torn(_, _) => is_listed(result, :unrecognized, i)
        :known(:second_line, _) => is_listed(result, :stranded_second_line, i)
        else => is_listed(result, :stranded_wrap, i)
      }
    }
  }

  // So is every number that an edge cuts, on each kind of line that has edges.
  claim is_band_listed(result, lines, found, :heading)
    and is_band_listed(result, lines, found, :subheading)
    and is_band_listed(result, lines, found, :detail)
    and is_band_listed(result, lines, found, :second_line)

  // So is every row that's missing from a column's sum, and every total that doesn't agree.
  claim every i, field in found.fields {
    every row in found.rows {
      if field.is_number and is_unreadable(row, i) {
        is_listed(result, :not_a_number(i), found.source_line(row, field))
      }
    }
  }

  claim every check in checks { check.agrees() or is_mismatch(result, check.line) }

  // So is every bare sign that's found in a kept column of the details or the second lines.
  claim every i, field in found.fields {
    if field.band is :detail | :second_line {
      every line in signs.bare_lines(lines, found, field.band, field.column) {
        is_listed(result, :bare_signs(i), line)
      }
    }
  }

  // So is every line whose text is found to run into a column of numbers.
  claim every i in 0..found.fields.size {
    every line in spills.into_numbers(lines, found, i) { is_listed(result, :spill(i), line) }
  }

  // So is every heading that's found to lose text, to a column that she didn't leave out or to the
  // next heading.
  claim every band in Band.all {
    every column in 0..found.layouts.of(band).columns.size {
      every line in lost_text.in_column(lines, found, band, column) {
        is_listed(result, :lost_text(band, column), line)
      }
    }
  }

  claim every line in lost_text.replaced(lines, found) {
    is_listed(result, :replaced_heading, line)
  }

  // So is every detail, second line or wrap that's overprinted.
  claim every i, line in lines {
    if line.is_overprinted and found.verdicts[i] is :known(:detail | :second_line | :wrap, _) {
      is_listed(result, :overprinted, i)
    }
  }

  // So is every row that has a cell to be filled, and nothing to fill it from.
  claim every at, row in found.rows {
    if filling.lacks_row_above(found, at) {
      row.lines.first() is some(line) and is_listed(result, :nothing_to_fill_from, line)
    }
  }

  var problems: List<Problem> = [
    loose_problem(found, :unrecognized),
    loose_problem(found, :stranded_second_line),
    loose_problem(found, :stranded_wrap),
    Problem { fault: :empty_heading, lines: lost_text.left_empty(lines, found) },
    Problem { fault: :replaced_heading, lines: lost_text.replaced(lines, found) },
    Problem { fault: :overprinted, lines: overprinted(lines, found.verdicts) },
    Problem { fault: :nothing_to_fill_from, lines: filling.with_nothing_above(found) },
  ]
  by_band = Band.all.map(band => cut_problems(lines, found, band))
  problems.append(by_band.flat_map(band_problems => band_problems))
  problems.append(lost_text_problems(lines, found))
  problems.append(sign_problems(lines, found))
  problems.append(spill_problems(lines, found))
  problems.append(number_problems(found))
  problems.append(total_problems(checks))
  listed = problems.filter(problem => not problem.lines.is_empty())
  proof cuts_stay_listed(by_band[0], listed, lines, found, :heading)
  proof cuts_stay_listed(by_band[1], listed, lines, found, :subheading)
  proof cuts_stay_listed(by_band[2], listed, lines, found, :detail)
  proof cuts_stay_listed(by_band[3], listed, lines, found, :second_line)
  listed
}

pub spec fn is_listed(problems: [Problem], fault: Fault, line: Int) -> Bool {
  any problem in problems { problem.fault == fault and problem.lines.has(line) }
}

spec fn are_cuts_listed(
  problems: [Problem],
  found: Extraction,
  band: Band,
  line: Line,
  at: Int,
) -> Bool {
  every edge in found.layouts.of(band).edges() {
    if cuts.is_inside_number(line, edge) {
      is_listed(problems, :cut(band, Cut { edge, through: :number }), at)
    }
  }
}

spec fn is_unreadable(row: Row, field: Int) -> Bool {
  row.cells.get(field) is some(cell) and cell.text != "" and cell.amount is none
}

spec fn is_mismatch(problems: [Problem], line: Int) -> Bool {
  any problem in problems { problem.fault is :mismatch(_) and problem.lines.has(line) }
}

pub spec fn is_band_listed(
  problems: [Problem],
  lines: [Line],
  found: Extraction,
  band: Band,
) -> Bool {
  found.bands.size == lines.size and every i, line in lines {
    if found.bands[i] == band {
      are_cuts_listed(problems, found, band, band.as_read(line), i)
    }
  }
}

proof fn cuts_stay_listed(
  few: [Problem],
  all: [Problem],
  lines: [Line],
  found: Extraction,
  band: Band,
) {
  require is_band_listed(few, lines, found, band)
  require every problem in few { problem.lines.is_empty() or all.has(problem) }
  claim is_band_listed(all, lines, found, band)
}

fn loose_problem(found: Extraction, fault: Fault) -> Problem {
  Problem { fault, lines: found.assembly.loose.filter(i => why_loose(found.verdicts[i]) == fault) }
}

fn why_loose(verdict: Verdict) -> Fault {
  if verdict.is_unrecognized() { return :unrecognized }

  if verdict.role() == :second_line { :stranded_second_line } else { :stranded_wrap }
}

fn cut_problems(lines: [Line], found: Extraction, band: Band) -> List<Problem> {
  require found.bands.size == lines.size
  claim is_band_listed(result, lines, found, band)

  lines_by_cut(lines, found.bands, band, found.layouts.of(band).edges())
    .map((cut, cut_lines) => Problem { fault: :cut(band, cut), lines: cut_lines })
}

fn lost_text_problems(lines: [Line], found: Extraction) -> List<Problem> {
  claim every band in Band.all {
    every column in 0..found.layouts.of(band).columns.size {
      every line in lost_text.in_column(lines, found, band, column) {
        is_listed(result, :lost_text(band, column), line)
      }
    }
  }

  Band.all.flat_map(band => List.filled_by(found.layouts.of(band).columns.size, column => Problem {
    fault: :lost_text(band, column),
    lines: lost_text.in_column(lines, found, band, column),
  }))
}

fn sign_problems(lines: [Line], found: Extraction) -> List<Problem> {
  List.filled_by(found.fields.size, i => {
    field = found.fields[i]
    Problem {
      fault: :bare_signs(i),
      lines: if field.band.is_heading() {
        []
      } else {
        signs.bare_lines(lines, found, field.band, field.column)
      },
    }
  })
}

fn spill_problems(lines: [Line], found: Extraction) -> List<Problem> {
  List.filled_by(found.fields.size, i => Problem {
    fault: :spill(i),
    lines: spills.into_numbers(lines, found, i),
  })
}

fn number_problems(found: Extraction) -> List<Problem> {
  claim every i, field in found.fields {
    every row in found.rows {
      if field.is_number and is_unreadable(row, i) {
        is_listed(result, :not_a_number(i), found.source_line(row, field))
      }
    }
  }

  List.filled_by(found.fields.size, i => Problem {
    fault: :not_a_number(i),
    lines: if found.fields[i].is_number { unreadable(found, i) } else { [] },
  })
}

fn total_problems(checks: [Check]) -> List<Problem> {
  claim every check in checks { check.agrees() or is_mismatch(result, check.line) }

  checks
    .filter(check => not check.agrees())
    .group_by(check => check.field)
    .map((_, wrong) => Problem {
      fault: :mismatch(wrong[0]),
      lines: wrong.map(check => check.line),
    })
}

fn overprinted(lines: [Line], verdicts: [Verdict]) -> List<Int> {
  List
    .filled_by(lines.size, i => Int(i))
    .filter(
      i => lines[i].is_overprinted and verdicts[i] is :known(:detail | :second_line | :wrap, _)
    )
}

fn lines_by_cut(lines: [Line], bands: [Band?], band: Band, edges: [Int]) -> Map<Cut, List<Int>> {
  // Every line that goes into a row is tried against every edge.
  claim are_flagged(result, lines, bands, band, edges, lines.size)

  var by_cut = Map<Cut, List<Int>>()
  for i, line in lines {
    invariant are_flagged(by_cut, lines, bands, band, edges, i)

    if bands[i] != band { continue }
    found = cuts.in_line(band.as_read(line), edges)
    for done, cut in found {
      invariant are_flagged(by_cut, lines, bands, band, edges, i)
      invariant every k in 0..done { by_cut.get(found[k]) is some(flagged) and flagged.has(i) }

      by_cut.get_or_insert(cut, []).push(i)
    }
  }

  by_cut
}

// Whether each line of the band above line `end` is listed under every edge that parts its digits.
spec fn are_flagged(
  by_cut: Map<Cut, List<Int>>,
  lines: [Line],
  bands: [Band?],
  band: Band,
  edges: [Int],
  end: Int,
) -> Bool {
  every i in 0..end {
    every edge in edges {
      if bands[i] == band and cuts.is_inside_number(band.as_read(lines[i]), edge) {
        by_cut.get(Cut { edge, through: :number }) is some(flagged) and flagged.has(i)
      }
    }
  }
}

fn unreadable(found: Extraction, field: Int) -> List<Int> {
  found.rows.filter_map(row => {
    cell = row.cells[field]
    if cell.amount is none and not cell.text.is_empty() {
      found.source_line(row, found.fields[field])
    } else {
      none
    }
  })
}
