// Says in words what became of the selected line.
import ../rules/role { Role }
import ../rules/row_facts { crosses_page, line_numbers }
import ../rules/skipping
import ../state/workspace

pub view LineStory() {
  <p class="story" role="status">
    if workspace.selected is some(line) {
      <strong>"Line {line + 1} "</strong>
      {story_of(line)}
    } else {
      "Click any line to see what became of it, or to mark it as something else."
    }
  </p>
}

fn story_of(line: Int) -> Text {
  match workspace.extracted.verdicts[line] {
    :blank => "is blank."
    :unlike_any => "is like no line that you've marked. Say what it is with a button above."
    :torn(one, other) =>
      "could be a {one.noun()} or a {other.noun()}. Say which with a button above."
    :known(kind, _) if kind is :detail | :second_line | :wrap => record_story(line, kind)
    :known(:heading | :subheading, _) => heading_story(line)
    :known(:total, _) => total_story(line)
    :known(kind, _) => "is a {kind.name}, so it stays out of the table."
  }
}

fn record_story(line: Int, kind: Role) -> Text {
  found = workspace.extracted
  detail = found.assembly.owners[line]
    else return "is a {kind.noun()} with no row to join, so it isn't in the table."
  row = found.rows[found.rows_above(detail)]
  if skipping.is_skipped(row, found.fields) {
    return "is skipped, since its row is zero wherever Skip zeros is ticked."
  }

  position = workspace.table_rows.partition_point(above => above.lines[0] < detail)
  if row.lines.size == 1 { return "is row {position + 1}." }

  across = if crosses_page(found, row) { ", across a page break" } else { "" }
  "is part of row {position + 1}, which is joined from lines {line_numbers(row)}{across}."
}

fn heading_story(line: Int) -> Text {
  if not is_under(line, line) {
    return "repeats an earlier heading, so its group carries on."
  }

  count = workspace.table_rows.count(row => is_under(row.lines[0], line))
  "is carried down to {count.with_noun("row", "rows")}."
}

fn is_under(line: Int, heading: Int) -> Bool {
  section = workspace.extracted.assembly.sections[line]
  section.heading == heading or section.subheading == heading
}

fn total_story(line: Int) -> Text {
  checks = workspace.total_checks.filter(check => check.line == line)
  if checks.is_empty() {
    return "is a total with no figure under a column of numbers, so it isn't checked."
  }

  if workspace.total_agrees(line) == true { return "is a total, and the rows add up to it." }

  wrong = checks.first_where(check => not check.agrees())
    else return "is a total with stars in place of a figure, so it isn't fully checked."
  "is a total of {wrong.printed.grouped()}, but the rows come to {wrong.sum.grouped()}."
}
