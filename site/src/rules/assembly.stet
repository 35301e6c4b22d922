// Works out where each classified line goes. The claims here are the page's two main promises.
import ./classify { Verdict }
import ./headings { Section, Title }
import ./records { Effect }

pub data Assembly {
  // The headings over each line.
  sections: List<Section>,
  // The detail that each line belongs to, if any.
  owners: List<Int?>,
  // The lines of each record, under its detail's line.
  records: Map<Int, List<Int>>,
  // The lines that are unrecognized, and the wraps and second lines that have no detail to join.
  loose: List<Int>,
}

pub fn assemble(verdicts: [Verdict], titles: [Title?]) -> Assembly {
  require titles.size == verdicts.size

  claim accounts_for_every_line(result, verdicts)
  claim keeps_records_whole(result, verdicts)
  claim keeps_records_apart(result, verdicts)
  claim never_mixes_second_lines(result, verdicts)
  claim records.are_in_order(result.records)
  claim headings.are_carried_down(result.sections, titles)

  sections = headings.carry_down(titles)
  at_break = page_breaks(verdicts, sections)
  after_second = after_second_lines(verdicts)
  effects = List.filled_by(
    verdicts.size,
    i => effect_of(verdicts[i], sections[i], i, at_break[i], after_second[i]),
  )
  owners = records.owners(effects)

  // Two second lines in a record would have no detail between them, so the later would have ended
  // it.
  prove every line, owner in owners {
    if owner is some(detail) { has_one_second_line_at_most(verdicts, detail, line) }
  }

  var loose = List<Int>()
  for i, verdict in verdicts {
    invariant every above in 0..i {
      if is_loose(verdicts[above], owners[above]) { loose.has(above) }
    }

    invariant every line in loose { 0 <= line < i and is_loose(verdicts[line], owners[line]) }

    if is_loose(verdict, owners[i]) { loose.push(i) }
  }

  Assembly { sections, records: records.gather(owners), owners, loose }
}

fn is_loose(verdict: Verdict, owner: Int?) -> Bool {
  verdict.is_unrecognized() or (verdict is :known(:wrap | :second_line, _) and owner is none)
}

// No line vanishes. A detail has a record of its own, and any other line that may hold data is
// either in a record or reported. Nothing else is reported.
pub spec fn accounts_for_every_line(assembly: Assembly, verdicts: [Verdict]) -> Bool {
  assembly.owners.size == verdicts.size
    and (every i in assembly.loose { 0 <= i < verdicts.size })
    and every i in 0..verdicts.size {
      match verdicts[i] {
        :known(:detail, _) => is_in_record(assembly, i, i) and not assembly.loose.has(i)
        :known(:wrap | :second_line, _) => match assembly.owners[i] {
          some(detail) => is_in_record(assembly, detail, i) and not assembly.loose.has(i)
          none => assembly.loose.has(i)
        }
        :unlike_any | :torn(_, _) => assembly.loose.has(i)
        else => not assembly.loose.has(i)
      }
    }
}

// A record that's broken by a page banner is still one record.
pub spec fn keeps_records_whole(assembly: Assembly, verdicts: [Verdict]) -> Bool {
  assembly.sections.size == verdicts.size and every line in 0..verdicts.size {
    every detail in 0..line {
      if belongs_to(verdicts, assembly.sections, detail, line) {
        is_in_record(assembly, detail, line)
      }
    }
  }
}

// A record has one detail, and its own second line and wraps. So no banner gets into a row, no line
// is in two, and no text is joined to another item's.
pub spec fn keeps_records_apart(assembly: Assembly, verdicts: [Verdict]) -> Bool {
  assembly.sections.size == assembly.owners.size == verdicts.size
    and every detail, lines in assembly.records {
      0 <= detail < verdicts.size and verdicts[detail] is :known(:detail, _) and every i in lines {
        detail <= i < verdicts.size
          and assembly.owners[i] == some(detail)
          and (i == detail or belongs_to(verdicts, assembly.sections, detail, i))
      }
    }
}

// No item gets another's second line, or two that run together. Any line between a detail and its
// second line is known to be neither another item nor another second line.
pub spec fn never_mixes_second_lines(assembly: Assembly, verdicts: [Verdict]) -> Bool {
  every detail, lines in assembly.records {
    every line in lines {
      if verdicts[line] is :known(:second_line, _) {
        detail < line and every i in detail + 1..line {
          verdicts[i] is not :known(:detail | :second_line, _) | :unlike_any | :torn(_, _)
        }
      }
    }
  }
}

pub spec fn belongs_to(verdicts: [Verdict], sections: [Section], detail: Int, line: Int) -> Bool {
  0 <= detail < line < verdicts.size
    and sections.size == verdicts.size
    and verdicts[detail] is :known(:detail, _)
    and verdicts[line] is :known(:wrap | :second_line, _)
    and (every i in detail + 1..line { may_be_inside_record(verdicts, sections, i) })
    and has_one_second_line_at_most(verdicts, detail, line)
}

pub spec fn has_one_second_line_at_most(verdicts: [Verdict], first: Int, last: Int) -> Bool {
  every later in first..=last {
    every earlier in first..later {
      not (verdicts[earlier] is :known(:second_line, _)
        and verdicts[later] is :known(:second_line, _))
    }
  }
}

pub spec fn is_in_record(assembly: Assembly, detail: Int, line: Int) -> Bool {
  assembly.records.get(detail) is some(lines) and lines.has(line)
}

// A heading only counts if it's a repeat, which is to say that it doesn't begin its own section.
pub spec fn may_be_inside_record(verdicts: [Verdict], sections: [Section], line: Int) -> Bool {
  match verdicts[line] {
    :blank | :known(:header | :footer | :note | :second_line | :wrap, _) => true
    :known(:heading, _) => sections[line].heading != some(line)
    :known(:subheading, _) => sections[line].subheading != some(line)
    :known(:total, _) =>
      follows_banner(verdicts, sections, line) or precedes_banner(verdicts, sections, line)
    else => false
  }
}

// Whether a banner lies between this line and the nearest one above it that may hold data.
pub spec fn follows_banner(verdicts: [Verdict], sections: [Section], line: Int) -> Bool {
  any banner in 0..=line {
    is_banner(verdicts[banner], sections[banner], banner)
      and every i in banner..=line { not may_hold_data(verdicts[i]) }
  }
}

// The same, looking down.
pub spec fn precedes_banner(verdicts: [Verdict], sections: [Section], line: Int) -> Bool {
  any banner in line..verdicts.size {
    is_banner(verdicts[banner], sections[banner], banner)
      and every i in line..=banner { not may_hold_data(verdicts[i]) }
  }
}

pub spec fn is_banner(verdict: Verdict, section: Section, line: Int) -> Bool {
  verdict is :known(:header | :footer, _)
    or (verdict is :known(:heading, _) and section.heading != some(line))
    or (verdict is :known(:subheading, _) and section.subheading != some(line))
}

pub spec fn may_hold_data(verdict: Verdict) -> Bool {
  verdict is :known(:detail | :second_line | :wrap, _) | :unlike_any | :torn(_, _)
}

fn effect_of(
  verdict: Verdict,
  section: Section,
  line: Int,
  is_at_page_break: Bool,
  is_after_second: Bool,
) -> Effect {
  match verdict {
    :known(:detail, _) => :starts
    :known(:wrap, _) => :continues
    :known(:second_line, _) => if is_after_second { :ends } else { :continues }
    :blank | :known(:header | :footer | :note, _) => :interrupts
    :known(:heading, _) => if section.heading == line { :ends } else { :interrupts }
    :known(:subheading, _) => if section.subheading == line { :ends } else { :interrupts }
    // A page's totals, or those that are brought forward, can be printed in the middle of a record.
    :known(:total, _) => if is_at_page_break { :interrupts } else { :ends }
    // It may be a detail, and then the wraps below it are its own.
    :unlike_any | :torn(_, _) => :ends
  }
}

// Whether the nearest detail or second line above this one is a second line.
pub spec fn is_after_second_line(verdicts: [Verdict], line: Int) -> Bool {
  any second in 0..line {
    verdicts[second] is :known(:second_line, _)
      and every i in second + 1..line { verdicts[i] is not :known(:detail, _) }
  }
}

pub fn after_second_lines(verdicts: [Verdict]) -> List<Bool> {
  claim result.size == verdicts.size
  claim every i in 0..verdicts.size { result[i] == is_after_second_line(verdicts, i) }

  var found = List<Bool>(), is_after = false
  for verdict in verdicts {
    found.push(is_after)
    if verdict is :known(:detail, _) { is_after = false }
    if verdict is :known(:second_line, _) { is_after = true }
  }

  found
}

// Whether each line is at a page break, which runs from one page's last data to the next's first.
fn page_breaks(verdicts: [Verdict], sections: [Section]) -> List<Bool> {
  require sections.size == verdicts.size
  claim result.size == verdicts.size
  claim every i in 0..verdicts.size {
    result[i] == (follows_banner(verdicts, sections, i) or precedes_banner(verdicts, sections, i))
  }

  var found = List<Bool>(), is_below = false, is_above = false
  for i, verdict in verdicts {
    invariant is_below == follows_banner(verdicts, sections, i - 1)

    // This pass finds the lines below a banner, and the next adds those above one.
    invariant every done in 0..i { found[done] == follows_banner(verdicts, sections, done) }

    is_below = sign_of_break(verdict, sections[i], i) else is_below
    found.push(is_below)
  }

  for i in reverse 0..verdicts.size {
    invariant is_above == precedes_banner(verdicts, sections, i)
    invariant every line in 0..verdicts.size {
      found[line]
        == (follows_banner(verdicts, sections, line)
          or (line >= i and precedes_banner(verdicts, sections, line)))
    }

    is_above = sign_of_break(verdicts[i], sections[i], i) else is_above
    if is_above { found[i] = true }
  }

  found
}

// It's none for a line that may be printed either at a page break or in the middle of a page.
fn sign_of_break(verdict: Verdict, section: Section, line: Int) -> Bool? {
  match verdict {
    :known(:header | :footer, _) => true
    // A repeated heading may be all the banner that a page has.
    :known(:heading, _) if section.heading != line => true
    :known(:subheading, _) if section.subheading != line => true
    :blank | :known(:heading | :subheading | :total | :note, _) => none
    :known(:detail | :second_line | :wrap, _) | :unlike_any | :torn(_, _) => false
  }
}
