// The button that issues a sheet's record, which is there only while the sheet has a verdict.
import icons { Icon }
import widgets/dialog
import ../rules/sheet { Sheet }
import ../store
import ../wording

pub view IssueButton(sheet: Sheet) {
  var is_signing = false
  var inspector = store.last_inspector

  if sheet.outcome() is some(outcome) {
    <button class="primary" on.click={@is_signing = true}>
      <Icon name={icons.stamp}/>"Issue the record"
    </button>
    if @is_signing {
      <dialog.Dialog aria-label="Sign the record" on.close={@is_signing = false}>
        <form on.submit={store.issue(sheet.number, @inspector.trim())}>
          <h2>"Sign the record"</h2>
          <p class="alert {wording.outcome_tone(outcome)}">
            "{outcome.label}: {wording.pieces(sheet.lot.size)} from {sheet.delivery.supplier}"
          </p>
          <label>"Inspected by" <input required pattern=".*\\S.*" value={edit @inspector}/></label>
          <footer>
            <button type="button" on.click={@is_signing = false}>"Cancel"</button>
            <button class="primary">"Sign and issue"</button>
          </footer>
        </form>
      </dialog.Dialog>
    }
  }
}
