// Works out where each classified line goes. The claims here are the page's two main promises.
import ./classify { Verdict }
import ./headings { Section, Title }
import ./records { Effect }

pub data Assembly {
  // The headings over each line.
  sections: List<Section>,
  // The detail that each line belongs to, if any.
  owners: List<Int?>,
  // The lines of each record, under its detail's line.
  records: Map<Int, List<Int>>,
  // The lines that are unrecognized, and the wraps that have no detail to join.
  loose: List<Int>,
}

pub fn assemble(verdicts: [Verdict], titles: [Title?]) -> Assembly {
  require titles.size == verdicts.size

  // No line vanishes. A detail has a record of its own, and any other line that may hold data is
  // in a record or is reported.
  claim every i in 0..verdicts.size {
    match verdicts[i] {
      :known(:detail, _) => is_in_record(result, i, i)
      :known(:wrap, _) => result.loose.has(i)
        or (result.owners[i] is some(detail) and is_in_record(result, detail, i))
      :unlike_any | :torn(_, _) => result.loose.has(i)
      else => true
    }
  }

  // A record that's broken by a page banner is still one record.
  claim every wrap in 0..verdicts.size {
    every detail in 0..wrap {
      if verdicts[detail] is :known(:detail, _)
          and verdicts[wrap] is :known(:wrap, _)
          and every i in detail + 1..wrap {
            may_be_inside_record(verdicts[i], result.sections[i], i)
          } {
        is_in_record(result, detail, wrap)
      }
    }
  }

  // A record has one detail and its wraps, so no banner gets into a row, and no line is in two.
  claim every detail, lines in result.records {
    every i in lines {
      result.owners[i] == some(detail)
        and (if i == detail {
          verdicts[i] is :known(:detail, _)
        } else {
          verdicts[i] is :known(:wrap, _)
        })
    }
  }

  sections = headings.carry_down(titles)
  effects = List.filled_by(verdicts.size, i => effect_of(verdicts, sections[i], i))
  owners = records.owners(effects)

  var loose = List<Int>()
  for i, verdict in verdicts {
    invariant every above in 0..i {
      if is_loose(verdicts[above], owners[above]) { loose.has(above) }
    }

    if is_loose(verdict, owners[i]) { loose.push(i) }
  }

  Assembly { sections, records: records.gather(owners), owners, loose }
}

fn is_loose(verdict: Verdict, owner: Int?) -> Bool {
  verdict.is_unrecognized() or (verdict is :known(:wrap, _) and owner is none)
}

pub spec fn is_in_record(assembly: Assembly, detail: Int, line: Int) -> Bool {
  assembly.records.get(detail) is some(lines) and lines.has(line)
}

// A heading only counts if it's a repeat, which is to say that it doesn't begin its own section.
pub spec fn may_be_inside_record(verdict: Verdict, section: Section, line: Int) -> Bool {
  match verdict {
    :blank | :known(:header | :footer | :note | :wrap, _) => true
    :known(:heading, _) => section.heading != some(line)
    :known(:subheading, _) => section.subheading != some(line)
    else => false
  }
}

fn effect_of(verdicts: [Verdict], section: Section, line: Int) -> Effect {
  match verdicts[line] {
    :known(:detail, _) => :starts
    :known(:wrap, _) => :continues
    :blank | :known(:header | :footer | :note, _) => :interrupts
    :known(:heading, _) => if section.heading == line { :ends } else { :interrupts }
    :known(:subheading, _) => if section.subheading == line { :ends } else { :interrupts }
    :known(:total, _) => if is_at_page_break(verdicts, line) { :interrupts } else { :ends }
    // It may be a detail, and then the wraps below it are its own.
    :unlike_any | :torn(_, _) => :ends
  }
}

// A page's total, or one that's brought forward, can be printed in the middle of a record.
fn is_at_page_break(verdicts: [Verdict], line: Int) -> Bool {
  above = verdicts[..line].last_where(is_landmark)
  below = verdicts[line + 1..].first_where(is_landmark)
  above is some(:known(:header | :footer, _)) or below is some(:known(:header | :footer, _))
}

// A banner may begin or end with a heading, so those say nothing about where a page breaks.
fn is_landmark(verdict: Verdict) -> Bool {
  verdict is not :blank | :known(:heading | :subheading, _)
}
