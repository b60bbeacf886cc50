// Carries a supplier's results from one sheet to the next. The sheets are in order of number.
import unicode
import ./sheet { Record, Sheet }
import ./switching { History, Outcome, PastLot, Switching }

pub fn sheets_of(sheets: [Sheet], supplier: Str) -> List<Sheet> {
  key = unicode.name_key(supplier)
  sheets.filter(sheet => unicode.name_key(sheet.delivery.supplier) == key)
}

// Each supplier once, spelled as on its newest sheet.
pub fn names(sheets: [Sheet]) -> List<Text> {
  var spellings = Map<Text, Text>()
  for sheet in sheets {
    spellings[unicode.name_key(sheet.delivery.supplier)] = sheet.delivery.supplier
  }

  spellings.values()
}

pub fn history_of(sheets: [Sheet], supplier: Str) -> History {
  own = sheets_of(sheets, supplier)
  newest = own.last() else return History {}
  updated(newest.history, recorded_outcomes(own))
}

// The record that a sheet would get now, or none if it has no verdict. It counts the supplier's
// other records too, even those that were issued after this sheet was started.
pub fn record_for(
  sheet: Sheet,
  sheets: [Sheet],
  switching: Switching,
  inspector: Str,
  at: Moment,
) -> Record? {
  outcome = try sheet.outcome()
  own = sheets_of(sheets, sheet.delivery.supplier)
  var outcomes = recorded_outcomes(own)
  outcomes[sheet.number] = outcome
  history = updated(own.last()?.history else sheet.history, outcomes)
  Record { at, inspector, outcome, next: history.standing(switching), switching }
}

// A sheet that has been reopened keeps its last result until it's issued again.
fn recorded_outcomes(sheets: [Sheet]) -> Map<Int, Outcome> {
  var outcomes = Map<Int, Outcome>()
  for sheet in sheets {
    if sheet.records.last() is some(record) { outcomes[sheet.number] = record.outcome }
  }

  outcomes
}

// Keeps the results that were entered by hand, and makes the rest agree with the records.
fn updated(history: History, outcomes: Map<Int, Outcome>) -> History {
  var lots = List<PastLot>(), unlisted = copy outcomes
  for lot in history.lots {
    match lot.sheet {
      none => lots.push(lot)
      some(number) => if unlisted.swap_remove(number) is some(outcome) {
        lots.push(PastLot { outcome, sheet: number })
      }
    }
  }

  for number in unlisted.keys().sorted() {
    lots.push(PastLot { outcome: unlisted[number], sheet: number })
  }

  History { start: history.start, lots }
}
