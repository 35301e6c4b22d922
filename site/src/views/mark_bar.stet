// The buttons that mark the selected line. With the blank and unrecognized lines, their counts add
// up to the whole report.
import ../rules/role { Role }
import ../state/workspace

pub view MarkBar() {
  live verdicts = workspace.extracted.verdicts
  live current = if workspace.selected is some(line) { @verdicts[line].role() } else { none }
  live unrecognized = @verdicts.count(verdict => verdict.is_unrecognized())

  <div class="mark-bar" role="group" aria-label="Mark the selected line">
    for choice in Role.all {
      <button
        class="plain mark role-{choice.name}"
        aria-label="Mark as {choice.noun()}"
        aria-pressed={@current == choice}
        data-tip={choice.meaning}
        disabled={not workspace.can_mark}
        on.click={workspace.mark_selected(choice)}
      >
        <kbd>"{Int(choice) + 1}"</kbd>
        {choice.label}
        <span class="count">
          {@verdicts.count(verdict => verdict.role() == choice).with_commas()}
        </span>
      </button>
    }
    <span class="blank muted">
      "{@verdicts.count(verdict => verdict == :blank).with_commas()} blank"
    </span>
    <button
      class="plain next"
      data-tip="Go to the next unrecognized line"
      disabled={@unrecognized == 0}
      on.click={workspace.select_next_unrecognized()}
    >
      "{@unrecognized.with_commas()} unrecognized"
    </button>
  </div>
}
