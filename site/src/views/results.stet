// The table that the report becomes.
import fields
import extra/data_table
import ../rules/extraction { Extraction, Row }
import ../rules/row_facts { line_numbers, sum_of }
import ../rules/sorting { Sort }
import ../state/workspace
import ./export_buttons { ExportButtons }

data Entry {
  line: Int,
  lines: Text,
  texts: List<Text>,
  is_amount: List<Bool>,
  is_filled: List<Bool>,
}

pub Entry is fields.Fields

fn Entry.new(row: Row) -> Entry {
  Entry {
    line: row.lines[0],
    lines: line_numbers(row),
    texts: row.cells.map(cell => cell.amount?.grouped() else copy cell.text),
    is_amount: row.cells.map(cell => cell.amount is not none),
    is_filled: row.cells.map(cell => cell.is_filled),
  }
}

// A report's columns are only known as the page runs, so each is named by its position. The data
// table can't sort by those, and is given its rows in order.
fn columns_for(found: Extraction) -> List<data_table.Column> {
  var columns: List<data_table.Column> = [
    data_table.column("lines", "Lines", sortable: false, width: 96, also_shows: ["texts"]),
  ]
  for i, field in found.fields {
    columns.push(
      data_table.column(
        "{i}",
        field.name,
        width: width_for(found, i),
        numeric: field.is_number,
        has_data: false,
      )
    )
  }

  columns
}

// Room for the longest cell, up to a point. Beyond that, the text wraps.
fn width_for(found: Extraction, field: Int) -> data_table.Width {
  longest = found.rows.map(row => row.cells[field].text.size).max() else 0
  28 + 8 * max(longest, found.fields[field].name.size).clamp(3, 30)
}

pub view Results() {
  <section class="results" aria-label="The table">
    if workspace.extracted.rows.is_empty() {
      <p class="waiting muted">
        "Your table will appear here as soon as you mark a line as a detail."
      </p>
    } else {
      // A sort means nothing once the columns have changed, so the table then starts over.
      <Rows key={workspace.extracted.fields.size}/>
    }
  </section>
}

view Rows() {
  var sort: Sort? = none
  live entries = sorting.sorted(workspace.table_rows, @sort).map(row => Entry(row))
  live columns = columns_for(workspace.extracted)
  live table = data_table.table(@entries, entry => "{entry.line}", @columns, is_paged: false)

  task follow_selection {
    restart on workspace.selected_detail

    // On a phone this would scroll the whole page away from the line that was tapped.
    if Window.matches_media("(max-width: 800px)") { return }
    if workspace.selected_detail is some(line) { Window.reveal_row("rows", "{line}") }
  }

  <header>
    <h2>{@entries.size.with_noun("row", "rows")}</h2>
    if not workspace.skipped_lines.is_empty() {
      <small class="muted">"{workspace.skipped_lines.size.with_commas()} skipped"</small>
    }
    <data_table.Search table={@table} label="Search the rows"/>
    <Sums/>
    <ExportButtons/>
  </header>
  <data_table.Table
    table={@table}
    label="Extracted rows"
    empty="Every row was skipped. To see them, untick Skip zeros under Columns."
    cards={false}
    id="rows"
    class="rows"
  >
    view header(_, column) { <Heading column={column} sort={edit @sort}/> }
    view row(index, row) {
      <data_table.TableRow
        table={@table}
        index={index}
        row={row}
        cell={EntryCell}
        aria-current={workspace.selected_detail == row.record.line}
      />
    }
  </data_table.Table>
}

view Heading(column: data_table.Column, edit sort: Sort?) {
  live is_descending = if @sort is some(by) and by.field == column.field.to_int() {
    some(by.is_descending)
  } else {
    none
  }

  <th
    scope="col"
    style.width="{column.width else 0}px"
    class.amounts={column.numeric}
    aria-sort={match @is_descending {
      some(true) => "descending"
      some(false) => "ascending"
      none => "none"
    }}
  >
    if column.field.to_int() is some(field) {
      <button class="plain" on.click={@sort = sorting.after_click(@sort, field)}>
        {column.label}
      </button>
    } else {
      {column.label}
    }
  </th>
}

view EntryCell(entry: Entry, field: Text) {
  if field.to_int() is some(i) {
    is_unreadable =
      workspace.extracted.fields.get(i)?.is_number == true and entry.is_amount.get(i) == false
    <span class.danger={is_unreadable} class.filled={entry.is_filled.get(i) == true}>
      {entry.texts.get(i) else ""}
    </span>
  } else {
    <button
      class="link row-link source"
      aria-label="Show line {entry.line + 1}"
      on.click={workspace.go_to(entry.line)}
    >
      {entry.lines}
    </button>
  }
}

view Sums() {
  <dl class="sums" aria-label="Sums of the table's rows">
    for i, field in workspace.extracted.fields key i {
      if not field.is_number { continue }
      <div><dt>"Σ {field.name}"</dt><dd>{sum_of(workspace.table_rows, i).grouped()}</dd></div>
    }
  </dl>
}
