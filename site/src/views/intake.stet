// Where a report comes in.
import uploads
import widgets/dialog
import ../state/opening

pub view Intake() {
  var pasted = ""

  <uploads.DropZone on.files={if value.first() is some(file) { opening.open_file(file) }}>
    <form class="stack" on.submit={opening.open_text("Pasted report", @pasted)}>
      <textarea
        aria-label="Report text"
        placeholder="Paste your report here, or drop its text file."
        autofocus
        spellcheck="false"
        wrap="off"
        value={edit @pasted}
      ></textarea>
      <div class="row">
        <button class="primary" disabled={@pasted.is_blank()}>"Read this report"</button>
        <uploads.FileButton
          multiple={false}
          on.files={for file in value { opening.open_file(file) }}
        >
          "Choose a file"
        </uploads.FileButton>
        <small class="end muted">"Your report never leaves this browser."</small>
      </div>
    </form>
  </uploads.DropZone>
}

pub view OpenDialog() {
  <dialog.Dialog
    class="open-dialog"
    aria-label="Open another report"
    on.close={opening.set_choosing(false)}
  >
    <h2>"Open another report"</h2>
    <Intake/>
    <footer>
      <button class="link" on.click={opening.open_next_sample()}>
        "Try the sample's next month"
      </button>
      <button on.click={opening.set_choosing(false)}>"Close"</button>
    </footer>
  </dialog.Dialog>
}
