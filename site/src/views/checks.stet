// Says whether the table can be trusted, and leads to each line that needs a look.
import icons { Icon }
import ../rules/edges
import ../rules/extraction { column_name }
import ../rules/problems { Fault, Problem }
import ../rules/recipe { Band }
import ../rules/role { Role }
import ../rules/row_facts
import ../samples/samples
import ../state/columns
import ../state/opening
import ../state/workspace

const most_links = 6

pub view Checks() {
  live has_rows = not workspace.extracted.rows.is_empty()

  if @has_rows {
    <ul class="checks" tabindex="-1">
      for i, problem in workspace.problems_found key i { <Finding problem={problem}/> }
      <UncheckedTotals/>
      if workspace.draft.has_marked(:second_line) { <MissingSecondLines/> }
      <SkippedRows/>
      <Assurances/>
    </ul>
  }
  if not @has_rows or workspace.problems_found.any(problem => problem.fault == :unrecognized) {
    <Guide/>
  } else if workspace.report.text == samples.january {
    <NextMonth/>
  }
}

view NextMonth() {
  <div class="next-month">
    <h3>"Things to try"</h3>
    <p class="muted">
      "Drag an edge into a number, or see how this recipe copes with next month's report."
    </p>
    <button class="small" on.click={opening.open_next_sample()}>"Open February"</button>
  </div>
}

view Guide() {
  <h3>"What kind of line is selected?"</h3>
  <p class="muted">
    "Press its button above the report. Every line of that shape follows, so one of each will do."
  </p>
  <dl class="guide">
    for choice in Role.all {
      <dt><span class="tag role-{choice.name}">{choice.label}</span></dt>
      <dd>{choice.meaning}</dd>
    }
  </dl>
}

view Finding(problem: Problem) {
  <li
    class="problem"
    class.serious={problem.fault is not :unrecognized | :stranded_second_line | :stranded_wrap}
  >
    <Icon name={icons.triangle_alert}/>
    <div>
      <h3>{title_of(problem)}</h3>
      <p>{advice_for(problem.fault)}</p>
      <p class="links">
        <LineLinks lines={problem.lines}/>
        if problem.fault is :cut(band, cut) { <MoveClear band={band} edge={cut.edge}/> }
      </p>
      if problem.fault is :lost_text(band, column) {
        <p class="choices">
          <button class="small" on.click={columns.set_kind(band, column, :text)}>
            "Keep the column"
          </button>
          <button class="small" on.click={columns.set_kind(band, column, :left_out)}>
            "Leave the text out"
          </button>
        </p>
      }
      if problem.fault is :bare_signs(field) {
        signs = workspace.extracted.fields[field]
        <SignChoices band={signs.band} column={signs.column}/>
      }
    </div>
  </li>
}

view LineLinks(lines: List<Int>) {
  for line in lines.first_items(most_links) {
    <button class="link" on.click={workspace.go_to(line)}>"Line {line + 1}"</button>
  }
  if lines.size > most_links {
    <span>"and {(lines.size - most_links).with_commas()} more"</span>
  }
}

view MoveClear(band: Band, edge: Int) {
  if edges.clear_position(workspace.lines, workspace.extracted, band, edge) is some(clear) {
    <button class="small" on.click={columns.move_edge(band, edge, clear)}>
      "Move it {(clear - edge).abs()} {if clear < edge { "left" } else { "right" }}"
    </button>
  }
}

// A dash between two figures may be the sign of either, so both sides are offered.
view SignChoices(band: Band, column: Int) {
  live current = copy workspace.extracted.layouts.of(band)

  <p class="choices">
    for side in [column - 1, column + 1] {
      if not 0 <= side < @current.columns.size { continue }
      <button class="small" on.click={columns.remove_edge(band, max(side, column))}>
        "Join to {column_name(band, @current, side)}"
      </button>
    }
    <button class="small" on.click={columns.set_kind(band, column, :left_out)}>
      "Leave it out"
    </button>
  </p>
}

fn field_name(field: Int) -> Text { workspace.extracted.fields[field].name }

fn title_of(problem: Problem) -> Text {
  count = problem.lines.size
  match problem.fault {
    :unrecognized => count.with_noun("line is unrecognized", "lines are unrecognized")
    :stranded_second_line => count.with_noun("second line has no row", "second lines have no row")
    :stranded_wrap => count.with_noun("wrap has no row", "wraps have no row")
    :empty_heading => count.with_noun("heading has no text", "headings have no text")
    :lost_text(band, _) => "{count.with_noun("{band.role.noun()} loses", "{band.role.noun()}s lose")} text to a column that's left out"
    :replaced_heading =>
      count.with_noun("heading is replaced by the next", "headings are replaced by the next")
    :overprinted => count.with_noun("line is overprinted", "lines are overprinted")
    :nothing_to_fill_from => "{count.with_noun("row has", "rows have")} nothing to be filled from"
    :cut(_, cut) =>
      "An edge cuts through {count.with_noun(cut.through.name, "{cut.through.name}s")}"
    :bare_signs(field) => "{field_name(field)} has signs with no figures"
    :spill(field) => "Text runs into {field_name(field)} on {count.with_noun("line", "lines")}"
    :not_a_number(field) => "{field_name(field)} isn't a number in {count.with_noun("row", "rows")}"
    :mismatch(check) => "{field_name(check.field)} doesn't add up"
  }
}

fn advice_for(fault: Fault) -> Text {
  match fault {
    :unrecognized => "An unrecognized line isn't in the table. Select it, and mark what it is."
    :stranded_second_line =>
      "Its text isn't in the table. It needs a detail above it that has no other second line."
    :stranded_wrap =>
      "Its text isn't in the table. Look above it for a line that's unrecognized or wrongly marked."
    :empty_heading => "All of it is in columns that are left out. Select it, and move its edges."
    :lost_text(_, _) => "That column was only meant for a label or a page number. Select the line and move the edge, or keep the column."
    :replaced_heading => "Its text isn't in the table. If the two belong together, mark one as a heading and the other as a subheading or a note."
    :overprinted =>
      "It was printed on top of an earlier line, so its text may be in the table twice."
    :nothing_to_fill_from => "A Fill down cell is empty, and there's no row above it since the last heading or unrecognized line."
    :cut(band, _) =>
      "It's one of the {band.label.lower_ascii()}' edges. Drag it into a gap, or remove it."
    :bare_signs(_) => "If they mark credits, remove the edge between them and their figures. If not, leave the column out."
    :spill(_) => "The end of the text is read as a figure or a sign. Drag the edge before this column to the right, past that text."
    :not_a_number(_) => "The text is kept, but it isn't counted in the sums."
    :mismatch(check) => "Line {check.line + 1} says {check.printed.grouped()}, but the rows come to {check.sum.grouped()}."
  }
}

// This is no problem, since the clerk can't cure it.
view UncheckedTotals() {
  lines = workspace.totals_not_fully_checked

  <Remark
    title="{lines.size.with_noun("total line isn't", "total lines aren't")} fully checked"
    detail="A figure is printed as stars, or there's none under a column of numbers."
    lines={lines}
  />
}

// Nor is this, since a report may print a second line for only some items.
view MissingSecondLines() {
  lines = row_facts.without_second_line(workspace.extracted)

  <Remark
    title="{lines.size.with_noun("row has", "rows have")} no second line"
    detail="The second lines' columns are empty there."
    lines={lines}
  />
}

// Nor is this, since she chose it.
view SkippedRows() {
  lines = workspace.skipped_lines

  <Remark
    title="{lines.size.with_noun("row is", "rows are")} skipped as zero"
    detail="A skipped row isn't in the table, but it's still checked here, and counts toward the printed totals."
    lines={lines}
  />
}

view Remark(title: Str, detail: Str, lines: List<Int>) {
  if lines.is_empty() { return }

  <li class="remark">
    <Icon name={icons.info}/>
    <div>
      <h3>{title}</h3>
      <p>{detail}</p>
      <p class="links"><LineLinks lines={lines}/></p>
    </div>
  </li>
}

view Assurances() {
  live rejoined =
    workspace.extracted.rows.count(row => row_facts.crosses_page(workspace.extracted, row))
  live agreeing = workspace.total_checks.count(check => check.agrees())

  if workspace.extracted.assembly.loose.is_empty() {
    <Assurance text="Every line is accounted for: {workspace.extracted.verdicts.size.with_commas()} in all."/>
  }
  if not workspace.problems_found.any(problem => problem.fault is :cut(_, _)) {
    <Assurance text="No edge cuts through a number."/>
  }
  if @agreeing > 0 and @agreeing == workspace.total_checks.size {
    printed = @agreeing.with_noun("printed total", "printed totals")
    if workspace.totals_not_fully_checked.is_empty() {
      <Assurance text="The rows add up to {@agreeing.with_commas()} of {printed}."/>
    } else {
      <Assurance text="The rows add up to the {printed} that could be checked."/>
    }
  }
  if @rejoined > 0 {
    <Assurance text="{@rejoined.with_noun("record was", "records were")} rejoined across a page break."/>
  }
}

view Assurance(text: Str) {
  <li class="assurance"><Icon name={icons.circle_check}/><div>{text}</div></li>
}
