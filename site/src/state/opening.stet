// Opens a report, with whichever recipe fits it.
import widgets/dialog
import widgets/toasts
import ../rules/printout { Line }
import ../rules/recipe { Recipe }
import ../rules/shelf { best_fit }
import ../samples/samples
import ./library
import ./workspace { Report }

// No printer is nearly this wide, so such a text has lost its line breaks, or isn't a report.
const widest_line = 1000

// Whether the dialog for opening another report is showing.
pub var is_choosing = false

pub fn set_choosing(is_shown: Bool) { @is_choosing = is_shown }

pub action open_text(name: Text, text: Text) {
  skip if running

  await open(Report { name, text })
}

pub action open_file(file: File) {
  skip if running

  name = Files.name(file)
  bytes = await Files.read_bytes(file) else return refuse("{name} couldn't be read.")
  if bytes.count(byte => byte == 0) * 100 > bytes.size or bytes.starts_with("%PDF") {
    return refuse("{name} isn't plain text. Open it elsewhere, and paste its text here.")
  }

  text = if bytes.utf8() is some(decoded) {
    decoded.text()
  } else {
    printout.from_windows_1252(bytes)
  }

  if bytes.utf8() is none {
    toasts.show("{name} was read as Windows-1252, so check its accents.", kind: :warning)
  }

  await open(Report { name: name.cut_last('.').0, text })
}

pub fn open_sample(is_marked: Bool) {
  workspace.open(
    Report { name: "January stock", text: samples.january },
    if is_marked { samples.finished_recipe() } else { Recipe {} },
  )
}

pub fn open_next_sample() { open_text("February stock", samples.february) }

fn open(report: Report) {
  lines = printout.read_lines(report.text)
  if lines.all(line => line.is_blank()) { return refuse("That report is empty.") }
  if printout.width_of(lines) > widest_line {
    return refuse(
      "That has a line of over {widest_line.with_commas()} characters, so it isn't a printed report."
    )
  }

  chosen = await recipe_for(lines) else return
  workspace.open(report, chosen)
  @is_choosing = false
  if not chosen.name.is_empty() { toasts.show("Read with the recipe “{chosen.name}”.") }
}

// It's none if the clerk would rather go back and save her work.
fn recipe_for(lines: [Line]) -> Recipe? {
  current = copy workspace.draft
  chosen = best_fit([current].list() + library.recipes, lines) else Recipe {}
  if chosen == current or not library.has_unsaved_work { return chosen }

  may_discard = await dialog.confirm(
    "Your recipe isn't saved",
    detail: "The new report needs another, so this one would be put aside.",
    accept: "Open without saving",
  )
  if may_discard { chosen } else { none }
}

fn refuse(reason: Str) { toasts.show(reason, kind: :error) }
