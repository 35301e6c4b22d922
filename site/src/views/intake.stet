// Where a report comes in.
import ../samples/samples
import ../state/workspace { Report }

pub view Intake() {
  var pasted = ""

  <form class="stack" on.submit={workspace.open(Report { name: "Pasted report", text: @pasted })}>
    <textarea aria-label="Report text" value={edit @pasted}></textarea>
    <div class="row">
      <button class="primary" disabled={@pasted.is_blank()}>"Read this report"</button>
      <button
        type="button"
        on.click={workspace.open(Report { name: "January stock", text: samples.january })}
      >
        "Mark a sample yourself"
      </button>
    </div>
  </form>
}
