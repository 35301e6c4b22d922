// The report that's open, the recipe that's being worked on, and the line that's selected.
import json { Json }
import storage
import extra/undo
import ../rules/extraction { extract }
import ../rules/printout
import ../rules/recipe { Band, Recipe }
import ../rules/problems
import ../rules/role { Role }
import ../rules/skipping
import ../rules/totals

pub data Report is Json { name: Text = "", text: Text = "" }

// Each tab keeps its own work through a reload. They're saved apart, since a report may be too
// large.
live kept_report = storage.slot("report", Report {}, area: :session, shows_notice: false)
live kept_draft = storage.slot("draft", Recipe {}, area: :session, shows_notice: false)

var history = undo.History<Recipe>.new()
var chosen_band = Band.detail
pub var selected: Int? = none

pub live report = @kept_report.value
pub live draft = @kept_draft.value
pub live lines = printout.read_lines(@report.text)
pub live width = printout.width_of(@lines) + 2
pub live extracted = extract(@lines, @draft)
pub live table_rows = skipping.table_rows(@extracted)
pub live skipped_lines = skipping.skipped_lines(@extracted)
pub live total_checks = totals.check(@lines, @extracted)
pub live totals_not_fully_checked = totals.not_fully_checked(@lines, @extracted, @total_checks)
pub live problems_found = problems.find(@lines, @extracted, @total_checks)

pub live selected_detail = if @selected is some(line) {
  @extracted.assembly.owners[line]
} else {
  none
}

pub live can_undo = @history.can_undo()
pub live can_redo = @history.can_redo()

// The band whose columns are on the ruler. There's none until a detail or a heading is marked.
pub live band: Band? = if @extracted.layouts.bands.has(@chosen_band) {
  @chosen_band
} else {
  @extracted.layouts.bands.last()
}

pub fn choose_band(chosen: Band) { @chosen_band = chosen }

// It's none for a line that isn't fully checked, unless one of its figures is wrong.
pub fn total_agrees(line: Int) -> Bool? {
  if @total_checks.any(check => check.line == line and not check.agrees()) { return false }

  if @totals_not_fully_checked.has(line) { none } else { true }
}

pub fn open(opened: Report, chosen: Recipe) {
  @selected = none

  // If the new report can't be kept, a reload mustn't bring back the last one in its place.
  @kept_report.set(Report {})
  @kept_report.set(opened)
  set_draft(chosen)
  Window.scroll("sheet", 0, 0)
  select_first_unrecognized()
}

// Every change to the recipe comes through here, as one step that can be undone.
pub fn set_draft(changed: Recipe) {
  if changed == @draft { return }
  @history.record(@draft)
  @kept_draft.set(changed)
}

pub fn change_draft(change: fn(edit Recipe)) {
  var changed = copy @draft
  change(edit changed)
  set_draft(changed)
}

pub fn undo_change() {
  var restored = copy @draft
  if @history.undo(edit restored) { @kept_draft.set(restored) }
}

pub fn redo_change() {
  var restored = copy @draft
  if @history.redo(edit restored) { @kept_draft.set(restored) }
}

pub fn select(line: Int) {
  @selected = line
  @chosen_band = @extracted.bands[line] else :detail
}

pub fn go_to(line: Int) {
  select(line)
  Window.reveal_row("sheet", "{line}")
}

pub fn move_selection(step: Int) {
  if @lines.is_empty() { return }
  go_to(if @selected is some(line) { (line + step).clamp(0, @lines.size - 1) } else { 0 })
}

pub fn select_first_unrecognized() {
  @selected = none
  @chosen_band = :detail
  select_next_unrecognized()
}

// It looks below the selected line, and then from the top.
pub fn select_next_unrecognized() {
  verdicts = @extracted.verdicts
  from = (@selected else -1) + 1
  below = verdicts[from..].find_where(verdict => verdict.is_unrecognized()).map(at => from + at)
  go_to(below else verdicts.find_where(verdict => verdict.is_unrecognized()) else return)
}

pub live can_mark = @selected is some(line) and not @lines[line].is_blank()

// Marking an unrecognized line moves on to the next, but a correction stays where it can be seen.
pub fn mark_selected(role: Role) {
  line = @selected else return
  if not @can_mark { return }
  was_unrecognized = @extracted.verdicts[line].is_unrecognized()
  change_draft(it => it.mark(@lines[line].text, role))
  if was_unrecognized { select_next_unrecognized() }
}

pub fn unmark(text: Str) { change_draft(it => it.unmark(text)) }
