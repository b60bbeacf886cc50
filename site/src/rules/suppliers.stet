// Carries a supplier's results from one sheet to the next. The sheets are in order of number.
import ./carrying { Recorded, carries, is_in_order, listed_for_next_sheet }
import ./names { name_key }
import ./sheet { Sheet }
import ./switching { History }

pub fn sheets_of(sheets: [Sheet], supplier: Str) -> List<Sheet> {
  key = name_key(supplier)
  sheets.filter(sheet => name_key(sheet.delivery.supplier) == key)
}

// Each supplier once, spelled as on its newest sheet.
pub fn names(sheets: [Sheet]) -> List<Text> {
  var spellings = Map<Text, Text>()
  for sheet in sheets {
    spellings[name_key(sheet.delivery.supplier)] = sheet.delivery.supplier
  }

  spellings.values()
}

// A sheet that has been reopened keeps its last result until it's issued again.
pub fn recorded_on(sheet: Sheet) -> Recorded? {
  claim result?.outcome == sheet.records.last()?.outcome

  record = try sheet.records.last()
  Recorded { sheet: sheet.number, outcome: record.outcome, hold: sheet.hold() }
}

pub fn recorded_for(sheets: [Sheet], supplier: Str) -> List<Recorded> {
  sheets_of(sheets, supplier).filter_map(recorded_on)
}

// The results that the supplier's next sheet starts from.
pub fn history_of(sheets: [Sheet], supplier: Str) -> History {
  spec entered = sheets_of(sheets, supplier).last()?.history else History {}
  claim carries(result, entered, recorded_for(sheets, supplier))
  claim is_in_order(result.lots, recorded_for(sheets, supplier))

  own = sheets_of(sheets, supplier)
  newest = own.last() else return History {}
  listed_for_next_sheet(newest.history, own.filter_map(recorded_on), newest.number)
}

// The same, but with the results entered by hand taken from `history`, which the clerk is editing.
pub fn history_as_edited(history: History, sheets: [Sheet], supplier: Str) -> History {
  claim carries(result, history, recorded_for(sheets, supplier))
  claim is_in_order(result.lots, recorded_for(sheets, supplier))

  own = sheets_of(sheets, supplier)
  listed_for_next_sheet(history, own.filter_map(recorded_on), own.last()?.number else 0)
}
