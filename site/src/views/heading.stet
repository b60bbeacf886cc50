// An open sheet's heading, from which its details are corrected or the whole sheet is deleted.
import icons { Icon }
import router
import widgets/dialog
import ../rules/sheet { Sheet }
import ../rules/suppliers
import ../store
import ../wording
import ./correction_dialog { CorrectionDialog }

fn cost_of_deleting(sheet: Sheet) -> Text {
  supplier = sheet.delivery.supplier
  others = store.sheets.filter(other => other.number != sheet.number)
  was = suppliers.history_of(store.sheets, supplier).standing(store.plan.switching).level
  next = suppliers.history_of(others, supplier).standing(store.plan.switching).level
  var cost = "Its draw, entries and record will be lost, and so will any results that were entered by hand only on this sheet."
  if next != was {
    cost.add(" The next inspection of {supplier} will be {next.label}, and not {was.label}.")
  }

  cost
}

action ask_to_delete(number: Int, cost: Text) {
  skip if running

  is_sure = await dialog.confirm(
    "Delete {wording.sheet_name(number)}?",
    detail: cost,
    accept: "Delete the sheet",
    is_destructive: true,
  )
  if not is_sure { return }
  store.delete_sheet(number)
  router.replace("/")
}

pub view Heading(sheet: Sheet) {
  var is_correcting = false

  <header>
    <hgroup>
      <h1>{sheet.delivery.part}</h1>
      <p>
        "{wording.sheet_name(sheet.number)} · {sheet.delivery.supplier} · {wording.packing(sheet.lot)} "
        <span class="badge {wording.level_tone(sheet.level())}">
          "{sheet.level().label} inspection"
        </span>
      </p>
    </hgroup>
    <div class="row">
      <button class="ghost" on.click={@is_correcting = true}>
        <Icon name={icons.pencil}/>"Correct details"
      </button>
      <button class="ghost" on.click={ask_to_delete(sheet.number, cost_of_deleting(sheet))}>
        <Icon name={icons.trash}/>"Delete"
      </button>
    </div>
  </header>
  if @is_correcting {
    <CorrectionDialog sheet={sheet} on.close={@is_correcting = false}/>
  }
}
