// The plan, the parts and the sheets, which are saved in the browser.
import storage
import ./rules/faults { Severity, relist }
import ./rules/issuing
import ./rules/names { name_key }
import ./rules/parts { Part }
import ./rules/plan { Band, LotSize }
import ./rules/sheet { Arrival, Change, Sheet }
import ./rules/standard_plan { standard_plan }
import ./rules/switching { Switching }

live saved_plan = storage.slot("plan", standard_plan(), area: :unsent)
live saved_inspector = storage.slot<Text>("inspector", "")
live saved_sheets = storage.records<Sheet>("sheets")
live saved_parts = storage.records<Part>("parts")

// This is kept apart from the sheets, so that a deleted sheet's number isn't used again.
live last_number = storage.slot("last sheet number", 0, area: :unsent)

pub live is_loading = @saved_sheets.is_loading or @saved_parts.is_loading

pub live has_unreadable = @saved_plan.is_unreadable
  or @saved_sheets.is_unavailable
  or not @saved_sheets.unreadable.is_empty()

pub live unreadable_parts = @saved_parts.unreadable

pub live last_inspector = @saved_inspector.value
pub live plan = @saved_plan.value
pub live listed_parts = @saved_parts.all
pub live sheets = @saved_sheets.all.values().sorted_by(sheet => sheet.number)

pub fn find(number: Int) -> Sheet? { @saved_sheets.all.get("{number}") }

// Draws the cartons, and returns the new sheet's number.
pub fn start_sheet(arrival: Arrival) -> Int {
  keys = @saved_sheets.all.keys() + @saved_sheets.unreadable
  highest = keys.filter_map(key => key.to_int()).max() else 0
  number = @last_number.change(last => {
    last = max(last, highest) + 1
    last
  })

  @saved_sheets.set("{number}", Sheet(number, arrival, @plan, Clock.now(), Random.below(1 << 50)))
  number
}

pub fn apply(number: Int, changes: [Change]) {
  @saved_sheets.change("{number}", sheet => for change in changes { sheet.apply(change) })
}

pub fn issue(number: Int, inspector: Str) {
  at = @sheets.find_where(sheet => sheet.number == number) else return
  record = issuing.record_for(@sheets, at, @plan.switching, inspector, Clock.now()) else return
  @saved_sheets.change("{number}", it => it.issue(record))
  @saved_inspector.set(inspector)
}

pub fn reopen(number: Int) { @saved_sheets.change("{number}", it => it.reopen()) }

pub fn delete_sheet(number: Int) { @saved_sheets.remove("{number}") }

// `replaced` is where the band started before this edit, or none for a new band.
pub fn save_band(band: Band, replaced: LotSize?) {
  @saved_plan.change(it => it.bands.put(band, replaced: replaced))
}

pub fn remove_band(from: LotSize) { @saved_plan.change(it => it.bands.remove(from)) }

pub fn set_switching(rules: Switching) { @saved_plan.change(it => it.switching = rules) }

pub fn set_checklist(severity: Severity, names: [Text]) {
  @saved_plan.change(it => relist(edit it.checklist, severity, names))
}

pub fn restore_plan() { @saved_plan.set(standard_plan()) }

// `replaced` is the part's name before this edit, or none for a new part.
pub fn save_part(part: Part, replaced: Text?) {
  if replaced is some(name) { @saved_parts.remove(name_key(name)) }
  @saved_parts.set(name_key(part.name), part)
}

pub fn remove_part(name: Str) { @saved_parts.remove(name_key(name)) }
