// An open sheet's heading, from which its details are corrected or the whole sheet is deleted.
import icons { Icon }
import router
import widgets/dialog
import ../rules/adopting
import ../rules/drafts { DeliveryDraft, merged }
import ../rules/draw { Lot }
import ../rules/plan { LotSize }
import ../rules/sheet { Change, Delivery, Refusal, Sheet }
import ../rules/suppliers
import ../store
import ../wording
import ./delivery_fields { DeliveryFields, LotFields, SupplierResults }
import ./verdict_card { Foretold }

fn cost_of_deleting(sheet: Sheet) -> Text {
  supplier = sheet.delivery.supplier
  others = store.sheets.filter(other => other.number != sheet.number)
  was = suppliers.history_of(store.sheets, supplier).standing(store.plan.switching).level
  next = suppliers.history_of(others, supplier).standing(store.plan.switching).level
  var cost = "Its draw, entries and record will be lost, and so will any results that were entered by hand only on this sheet."
  if next != was {
    cost.add(" The next inspection of {supplier} will be {next.label}, and not {was.label}.")
  }

  cost
}

action ask_to_delete(number: Int, cost: Text) {
  skip if running

  is_sure = await dialog.confirm(
    "Delete {wording.sheet_name(number)}?",
    detail: cost,
    accept: "Delete the sheet",
    is_destructive: true,
  )
  if not is_sure { return }
  store.delete_sheet(number)
  router.replace("/")
}

pub view Heading(sheet: Sheet) {
  var is_correcting = false

  <header>
    <hgroup>
      <h1>{sheet.delivery.part}</h1>
      <p>
        "{wording.sheet_name(sheet.number)} · {sheet.delivery.supplier} · {wording.packing(sheet.lot)} "
        <span class="badge {wording.level_tone(sheet.level())}">
          "{sheet.level().label} inspection"
        </span>
      </p>
    </hgroup>
    <div class="row">
      <button class="ghost" on.click={@is_correcting = true}>
        <Icon name={icons.pencil}/>"Correct details"
      </button>
      <button class="ghost" on.click={ask_to_delete(sheet.number, cost_of_deleting(sheet))}>
        <Icon name={icons.trash}/>"Delete"
      </button>
    </div>
  </header>
  if @is_correcting {
    <Correction sheet={sheet} on.close={@is_correcting = false}/>
  }
}

fn draft_of(sheet: Sheet, earlier: [Sheet]) -> DeliveryDraft {
  var draft = DeliveryDraft { delivery: sheet.delivery, is_drawn: true }
  draft.set_supplier(sheet.delivery.supplier, earlier)
  draft.set_history(sheet.history, earlier)
  draft
}

fn effect_on_the_work(sheet: Sheet, lot: Lot) -> Text {
  if lot == sheet.lot { return "The draw and your entries stay as they are." }
  "The lot will be {wording.packing(lot)}. The cartons that were drawn and your entries stay."
}

fn why_refused(refusal: Refusal, sheet: Sheet, lot: Lot) -> Text {
  cartons = lot.cartons().with_noun("carton", "cartons")
  match refusal {
    :lacks_carton(carton) =>
      "Carton {carton} was drawn, but the corrected lot would have only {cartons}."
    :lacks_piece(pick) =>
      "{wording.piece_name(pick)} has been worked on, but the corrected lot wouldn't have it."
    :gains_cartons => "The corrected lot would have {cartons}, and it had only {sheet.first_lot().cartons().with_commas()} at the draw."
    :opens_more(planned) => "Plan opens {planned} cartons for the corrected lot, and the draw has only {sheet.drawn_cartons().size}."
    :holds_too_few(held, needed) => "The cartons that were drawn would hold only {wording.pieces(held)}, and the corrected lot's samples may need {needed.with_commas()}."
    :outside_the_draw(pick) => "{wording.piece_name(pick)} has been worked on, but an earlier correction took its carton out of the draw."
  }
}

view Correction(sheet: Sheet, on.close) {
  // A change of supplier brings that supplier's results, but none from lots that came after this.
  live earlier = store.sheets.filter(other => other.number < sheet.number)
  var draft = draft_of(sheet, @earlier)
  var as_opened = copy sheet
  var size: LotSize? = sheet.lot.size
  var per_carton: LotSize? = sheet.lot.per_carton
  live corrected = @draft.correcting(@as_opened, sheet, @earlier)
  live newest = suppliers.sheets_of(store.sheets, @draft.delivery.supplier).last()?.number else 0
  live part = @corrected.0.part
  live brought = adopting.brought_by(@part, sheet, store.listed_parts)
  live history = @corrected.1
  live lot = corrected_lot()
  live refusal = @lot.map(lot => sheet.refusal(lot, store.plan.bands)) else none

  // The names don't bear on the verdict, so typing them doesn't work it out again.
  live changed = changes(sheet.delivery).map(all => sheet.after(all))

  // This is none while either quantity isn't a number that Receive would take.
  fn corrected_lot() -> Lot? {
    Lot {
      size: merged(@as_opened.lot.size, try @size, sheet.lot.size),
      per_carton: merged(@as_opened.lot.per_carton, try @per_carton, sheet.lot.per_carton),
    }
  }

  // Refused quantities hold back every other change too. They go first, so that the pieces that are
  // kept are those that she was shown.
  fn changes(delivery: Delivery) -> List<Change>? {
    if @refusal is not none { return none }
    var all: List<Change> = [:resize(try @lot, store.plan.bands), :correct(delivery, @history)]
    if @brought is some(requirements) { all.push(:adopt(requirements)) }
    all
  }

  fn save() {
    store.apply(sheet.number, changes(@corrected.0) else return)
    on.close()
  }

  <dialog.AlertDialog aria-label="Correct the details" on.close={on.close()}>
    <form on.submit={save()}>
      <h2>"Correct the details"</h2>
      <DeliveryFields draft={edit @draft} sheets={@earlier}/>
      <LotFields size={edit @size} per_carton={edit @per_carton}/>
      <h3>"The supplier's earlier results"</h3>
      <SupplierResults draft={edit @draft} sheets={@earlier}/>
      if @changed is some(changed) {
        is_other_part = adopting.is_other_part(@part, sheet) and not @part.is_blank()
        <p class="alert effect" role="status">
          "{changed.level().label} inspection, with a first sample of {changed.scheme().first}."
          " {effect_on_the_work(sheet, changed.lot)}"
          if @newest > sheet.number {
            " Later inspections follow the results on {wording.sheet_name(@newest)}, so correct those too."
          }
        </p>
        <div class="alert outcome" class.new-part={is_other_part} role="status">
          <div>
            if is_other_part and @brought is none {
              <p>"{@part.trim()} isn't listed, so the sheet keeps its own requirements."</p>
            } else if is_other_part {
              <p>"{@part.trim()} is listed, so the sheet will take its requirements."</p>
            }
            <Foretold changed={changed}/>
          </div>
        </div>
      } else if @lot is some(lot) and @refusal is some(refusal) {
        <p class="alert danger refusal" role="alert">
          "{why_refused(refusal, sheet, lot)} Such a lot needs a new sheet."
        </p>
      } else {
        <p class="alert danger refusal" role="alert">
          if @size is none { "Pieces in the lot" } else { "Pieces per carton" }
          " has to be a whole number from 1 to 1,000,000,000."
        </p>
      }
      <footer>
        <button type="button" on.click={on.close()}>"Cancel"</button>
        <button class="primary">"Save"</button>
      </footer>
    </form>
  </dialog.AlertDialog>
}
