// Turns what's typed in Correct details into changes to the sheet.
import ./adopting
import ./drafts { ArrivalDraft, DeliveryDraft, merged }
import ./draw { Lot }
import ./parts { Part, Requirements }
import ./plan { Bands }
import ./sheet { Change, Delivery, Sheet }
import ./switching { History }

// What the dialog starts with. `earlier` are the sheets that were drawn before this one.
pub fn draft_of(sheet: Sheet, earlier: [Sheet]) -> ArrivalDraft {
  var details = DeliveryDraft { delivery: sheet.delivery, is_drawn: true }
  details.set_supplier(sheet.delivery.supplier, earlier)
  details.set_history(sheet.history, earlier)
  ArrivalDraft { details, size: sheet.lot.size, per_carton: sheet.lot.per_carton }
}

// What the sheet is to have. With no `requirements`, it keeps its own.
pub data Correction { delivery: Delivery, history: History, lot: Lot, requirements: Requirements? }

// `draft` was made from `was`, which another tab may since have changed to `sheet`. `results` are
// those that the draft shows. Returns none while either quantity isn't one that Receive would take.
pub fn correction_of(
  draft: ArrivalDraft,
  results: History,
  was: Sheet,
  sheet: Sheet,
  listed: Map<Text, Part>,
) -> Correction? {
  (typed, typed_lot) = (draft.details.delivery, try draft.lot())

  // Results belong to a supplier, so those two go together.
  (supplier, history) = merged(
    (was.delivery.supplier, copy was.history),
    (typed.supplier, copy results),
    (sheet.delivery.supplier, copy sheet.history),
  )
  part = merged(was.delivery.part, typed.part, sheet.delivery.part)
  reference = merged(was.delivery.reference, typed.reference, sheet.delivery.reference)
  size = merged(was.lot.size, typed_lot.size, sheet.lot.size)
  per_carton = merged(was.lot.per_carton, typed_lot.per_carton, sheet.lot.per_carton)
  Correction {
    delivery: Delivery { supplier, part, reference },
    history,
    lot: Lot { size, per_carton },
    requirements: adopting.brought_by(part, sheet, listed),
  }
}

// The quantities go first, so that the pieces that are kept are those that the clerk was shown.
pub fn Correction.changes(self, bands: Bands) -> List<Change> {
  var changes: List<Change> = [:resize(@lot, bands), :correct(@delivery, @history)]
  if @requirements is some(requirements) { changes.push(:adopt(requirements)) }
  changes
}
