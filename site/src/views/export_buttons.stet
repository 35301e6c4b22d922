// Takes the table away, but never without a word about what's wrong with it.
import browser
import icons { Icon }
import widgets/dialog
import widgets/toasts
import ../rules/spreadsheet
import ../state/workspace

pub view ExportButtons() {
  <div class="row" style.--gap="8px">
    <button class="small" on.click={copy_table()}><Icon name={icons.clipboard_copy}/>"Copy"</button>
    <button class="primary small" on.click={download()}>
      <Icon name={icons.download}/>"Download CSV"
    </button>
  </div>
}

action download() {
  skip if running

  if await accepts_problems("Download anyway") { save_csv() }
}

fn save_csv() {
  Files.download(File([spreadsheet.to_csv(workspace.extracted)], "{workspace.report.name}.csv"))
}

action copy_table() {
  skip if running

  if not await accepts_problems("Copy anyway") { return }
  count = workspace.table_rows.size
  if await Clipboard.write(spreadsheet.to_clipboard(workspace.extracted)) {
    toasts.show(
      "Copied {count.with_noun("row", "rows")}, to paste into a spreadsheet.",
      kind: :success,
    )
  } else {
    toasts.show("This browser wouldn't copy the table. Download it instead.", kind: :error)
  }
}

fn count_problems() -> Int {
  // The claims in app.stet let the table go unasked after a 0, so no kind of problem may give one.
  claim (result == 0) == workspace.problems_found.is_empty()

  workspace.problems_found.size
}

fn accepts_problems(accept: Str) -> Bool {
  count = count_problems()
  if count == 0 { return true }

  loose = workspace.extracted.assembly.loose.size
  detail = if loose == 0 {
    "Some of its values may be wrong."
  } else {
    "It leaves out {loose.with_noun("line", "lines")} that may hold data."
  }

  await dialog.confirm(
    "This table has {count.with_noun("open problem", "open problems")}",
    detail: detail,
    accept: accept,
  )
}
