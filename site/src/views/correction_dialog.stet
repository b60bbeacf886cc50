// The Correct details dialog, which says what a correction will do before it's saved.
import widgets/dialog
import ../rules/adopting
import ../rules/correction { Correction, correction_of, draft_of }
import ../rules/draw { Lot }
import ../rules/plan { max_lot_size }
import ../rules/sheet { Refusal, Sheet }
import ../rules/suppliers
import ../store
import ../wording
import ./delivery_fields { DeliveryFields, LotFields, SupplierResults }
import ./verdict_card { Foretold }

pub view CorrectionDialog(sheet: Sheet, on.close) {
  // A change of supplier brings that supplier's results, but none from lots that came after this.
  live earlier = store.sheets.filter(other => other.number < sheet.number)
  var draft = draft_of(sheet, @earlier)
  var as_opened = copy sheet

  // The results and the refusal can be slow, so each follows only the fields that it needs.
  live results = @draft.details.history(@earlier)
  live correction = correction_of(@draft, @results, @as_opened, sheet, store.listed_parts)
  live lot = @correction?.lot
  live refusal = @lot.map(lot => sheet.refusal(lot, store.plan.bands)) else none

  // Refused quantities hold back every other change too.
  fn save() {
    if @refusal is not none { return }
    store.apply(sheet.number, @correction?.changes(store.plan.bands) else return)
    on.close()
  }

  <dialog.AlertDialog aria-label="Correct the details" on.close={on.close()}>
    <form on.submit={save()}>
      <h2>"Correct the details"</h2>
      <DeliveryFields draft={edit @draft.details} sheets={@earlier}/>
      <LotFields size={edit @draft.size} per_carton={edit @draft.per_carton}/>
      <h3>"The supplier's earlier results"</h3>
      <SupplierResults draft={edit @draft.details} sheets={@earlier}/>
      if @lot is some(lot) and @refusal is some(refusal) {
        <p class="alert danger refusal" role="alert">
          "{why_refused(refusal, sheet, lot)} Such a lot needs a new sheet."
        </p>
      } else if @correction is some(correction) {
        <Effects sheet={sheet} correction={correction} supplier={@draft.details.delivery.supplier}/>
      } else {
        <p class="alert danger refusal" role="alert">
          if @draft.size is none { "Pieces in the lot" } else { "Pieces per carton" }
          " has to be a whole number from 1 to {max_lot_size.with_commas()}."
        </p>
      }
      <footer>
        <button type="button" on.click={on.close()}>"Cancel"</button>
        <button class="primary">"Save"</button>
      </footer>
    </form>
  </dialog.AlertDialog>
}

fn why_refused(refusal: Refusal, sheet: Sheet, lot: Lot) -> Text {
  cartons = lot.cartons().with_noun("carton", "cartons")
  match refusal {
    :lacks_carton(carton) =>
      "Carton {carton} was drawn, but the corrected lot would have only {cartons}."
    :lacks_piece(pick) =>
      "{wording.piece_name(pick)} has been worked on, but the corrected lot wouldn't have it."
    :gains_cartons => "The corrected lot would have {cartons}, and it had only {sheet.first_lot().cartons().with_commas()} at the draw."
    :opens_more(planned) => "Plan opens {planned} cartons for the corrected lot, and the draw has only {sheet.drawn_cartons().size}."
    :holds_too_few(held, needed) => "The cartons that were drawn would hold only {wording.pieces(held)}, and the corrected lot's samples may need {needed.with_commas()}."
    :outside_the_draw(pick) => "{wording.piece_name(pick)} has been worked on, but an earlier correction took its carton out of the draw."
  }
}

// What saving would do to the samples and the verdict. `supplier` is the name that's in its field.
view Effects(sheet: Sheet, correction: Correction, supplier: Str) {
  // The names don't bear on the verdict, so typing them doesn't work it out again.
  live without_names = Correction { ..correction, delivery: sheet.delivery }
  live corrected = sheet.after(@without_names.changes(store.plan.bands))
  live newest = suppliers.sheets_of(store.sheets, supplier).last()?.number else 0

  part = correction.delivery.part
  is_other_part = adopting.is_other_part(part, sheet) and not part.is_blank()

  <p class="alert effect" role="status">
    "{@corrected.level().label} inspection, with a first sample of {@corrected.scheme().first}."
    " {effect_on_the_work(sheet, correction.lot)}"
    if @newest > sheet.number {
      " Later inspections follow the results on {wording.sheet_name(@newest)}, so correct those too."
    }
  </p>
  <div class="alert outcome" class.new-part={is_other_part} role="status">
    <div>
      if is_other_part and correction.requirements is none {
        <p>"{part.trim()} isn't listed, so the sheet keeps its own requirements."</p>
      } else if is_other_part {
        <p>"{part.trim()} is listed, so the sheet will take its requirements."</p>
      }
      <Foretold changed={@corrected}/>
    </div>
  </div>
}

fn effect_on_the_work(sheet: Sheet, lot: Lot) -> Text {
  if lot == sheet.lot { return "The draw and your entries stay as they are." }
  "The lot will be {wording.packing(lot)}. The cartons that were drawn and your entries stay."
}
