// The button that issues a sheet's record, which is there only while the sheet has a verdict.
import icons { Icon }
import widgets/dialog
import ../rules/sheet { Sheet }
import ../rules/switching { Outcome }
import ../store
import ../wording
import ./presses

pub view IssueButton(sheet: Sheet) {
  var signing: Outcome? = none
  var inspector = store.last_inspector

  // The dialog closes if another tab changes the outcome.
  task stop_signing {
    restart on sheet.outcome()

    if @signing != sheet.outcome() { @signing = none }
  }

  if sheet.outcome() is some(outcome) {
    // This very press may have entered a reading, and so changed the outcome.
    <button class="primary" on.click={@signing = presses.latest(sheet)?.outcome()}>
      <Icon name={icons.stamp}/>"Issue the record"
    </button>
    if @signing == outcome {
      <dialog.Dialog aria-label="Sign the record" on.close={@signing = none}>
        <form on.submit={store.issue(sheet.number, @inspector.trim())}>
          <h2>"Sign the record"</h2>
          <p class="alert {wording.outcome_tone(outcome)}">
            "{outcome.label}: {wording.pieces(sheet.lot.size)} from {sheet.delivery.supplier}"
          </p>
          <label>"Inspected by" <input required pattern=".*\\S.*" value={edit @inspector}/></label>
          <footer>
            <button type="button" on.click={@signing = none}>"Cancel"</button>
            <button class="primary">"Sign and issue"</button>
          </footer>
        </form>
      </dialog.Dialog>
    }
  }
}
