// README.md's first report, read from that file so that it always runs as shown.
import test_tabs { css }
import ./helpers {
  cells, column_names, exported, findings, next_month, open_pasted, rows, selected_line,
}

with test_tabs

const readme: Str = embed "../../README.md"

// The cells of the table whose first column has this title, with the titles as its first row.
fn readme_table(title: Str) -> List<List<Text>> {
  block = readme.split_text("\n\n").first_where(block => block.starts_with("| {title} |"))
    else panic("README.md has that table")
  block.lines()
    .filter(line => not line.starts_with("|-"))
    .map(
      line => line.trim_prefix("| ").trim_suffix(" |").split_text(" | ").map(cell => cell.text())
    )
}

test "the first report gives the table that's shown, by the buttons or the keys" {
  set_time_limit(120s)
  uses_keys = each(true, false)
  report = readme.split_text("```\n")[1]
  tab = open_pasted(report)
  for step in readme_table("Line")[1..] {
    (line, button, key) = (step[0], step[1], step[2])
    expect selected_line(tab) == line
    if uses_keys { tab.press(key) } else { tab.click(css(".mark-bar button", showing: button)) }
  }

  shown = readme_table("Lines")
  expect [column_names(tab)].list() + rows(tab) == shown.map(row => row.join("|"))
  assurance = "The rows add up to 2 of 2 printed totals."
  expect findings(tab).is_empty() and tab.is_visible(assurance) and readme.contains(assurance)
  expect exported(tab) == shown.map(row => row[1..].join("|"))
  expect cells(next_month(tab, report)) == shown[1..].map(row => row[1..].join("|"))
}
