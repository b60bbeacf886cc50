// What the clerk has typed but not yet saved, while what's saved may change underneath it.
import json { Json }
import ./draw { Lot }
import ./names { name_key }
import ./plan { LotSize }
import ./sheet { Delivery, Sheet }
import ./suppliers
import ./switching { History, PastLot }

// What she has changed is hers, and what she has left alone follows what's saved.
pub fn merged<T: Equal + Copy>(was: T, typed: T, saved: T) -> T {
  if typed == was { saved } else { typed }
}

// A supplier's results as they were saved when the clerk last edited them, and as she left them.
pub data Edited { was: History, typed: History }

fn by_hand(history: History) -> List<PastLot> { history.lots.filter(lot => lot.sheet is none) }

// She can only remove results or add them at the end, so hers follow all those that she kept.
fn Edited.added(self) -> List<PastLot> {
  typed = by_hand(@typed)
  var kept = 0
  for lot in by_hand(@was) {
    if typed.get(kept) == lot { kept += 1 }
  }

  typed[kept..]
}

// If the very same results have since been entered on a sheet, they aren't added twice.
fn Edited.on_top_of(self, saved: History) -> History {
  is_current = by_hand(saved) == by_hand(@was) or by_hand(saved) == by_hand(@typed)
  History {
    start: merged(@was.start, @typed.start, saved.start),
    lots: if is_current { @typed.lots } else { saved.lots + @added() },
  }
}

// Edits to the results are kept for each known supplier, and under "" for a new one. `owner` says
// whose are shown. It changes only as a name is typed, and not when a sheet comes or goes.
// Until its cartons are drawn, a delivery's results follow the supplier's sheets.
pub data DeliveryDraft {
  delivery: Delivery = Delivery {},
  owner: Text = "",
  edits: Map<Text, Edited> = Map(),
  is_drawn: Bool = false,
}

pub fn DeliveryDraft.set_supplier(edit self, name: Str, sheets: [Sheet]) {
  key = name_key(name)
  is_known = @edits.has(key) or not suppliers.sheets_of(sheets, name).is_empty()
  @delivery.supplier = name
  @owner = if is_known { key } else { "" }
}

// Keeps this supplier's edits under its own name even if it's new, so no other name inherits them.
pub fn DeliveryDraft.keep_apart(edit self) { @owner = name_key(@delivery.supplier) }

pub fn DeliveryDraft.history(self, sheets: [Sheet]) -> History {
  saved = suppliers.history_of(sheets, @delivery.supplier)
  edited = @edits.get(@owner) else return saved
  if @is_drawn { return edited.typed }
  suppliers.history_as_edited(edited.on_top_of(saved), sheets, @delivery.supplier)
}

pub fn DeliveryDraft.set_history(edit self, history: History, sheets: [Sheet]) {
  @edits[@owner] = Edited { was: suppliers.history_of(sheets, @delivery.supplier), typed: history }
}

// All that's typed about a lot, on Receive or in Correct details. A quantity is none while its
// field has anything but a LotSize.
pub data ArrivalDraft {
  details: DeliveryDraft = DeliveryDraft {},
  size: LotSize? = none,
  per_carton: LotSize? = none,
}

// Receive saves its half-filled form in this shape.
pub ArrivalDraft is Json { details as "draft" }

pub fn ArrivalDraft.lot(self) -> Lot? { Lot { size: try @size, per_carton: try @per_carton } }
