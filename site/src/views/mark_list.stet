// The lines that have been marked, which may have come from another month's report.
import icons { Icon }
import ../state/workspace

pub view MarkList() {
  if workspace.draft.examples.is_empty() { <p class="muted">"You haven't marked a line yet."</p> }
  <ul class="marks" tabindex="-1">
    for i, example in workspace.draft.examples key i {
      matches = workspace.extracted.verdicts.count(verdict => verdict == :known(example.role, i))
      <li>
        <span class="tag example role-{example.role.name}">{example.role.label}</span>
        <small>"Matches {matches.with_noun("line", "lines")}"</small>
        <button
          class="ghost icon small"
          aria-label="Remove mark {i + 1}"
          data-tip="Remove this mark"
          on.click={workspace.unmark(example.text)}
        >
          <Icon name={icons.x}/>
        </button>
        <span class="text">{example.text}</span>
      </li>
    }
  </ul>
}
