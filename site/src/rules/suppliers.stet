// Carries a supplier's results from one sheet to the next. The sheets are in order of number.
import ./carrying { Recorded, carries, refreshed, updated }
import ./sheet { Hold, Record, Sheet, supplier_key }
import ./switching { History, Level, Switching, stricter }

pub fn sheets_of(sheets: [Sheet], supplier: Str) -> List<Sheet> {
  key = supplier_key(supplier)
  sheets.filter(sheet => supplier_key(sheet.delivery.supplier) == key)
}

// Each supplier once, spelled as on its newest sheet.
pub fn names(sheets: [Sheet]) -> List<Text> {
  var spellings = Map<Text, Text>()
  for sheet in sheets {
    spellings[supplier_key(sheet.delivery.supplier)] = sheet.delivery.supplier
  }

  spellings.values()
}

// A sheet that has been reopened keeps its last result until it's issued again.
fn recorded_on(sheet: Sheet) -> Recorded? {
  claim result?.outcome == sheet.records.last()?.outcome

  record = try sheet.records.last()
  Recorded { sheet: sheet.number, outcome: record.outcome, hold: record.hold }
}

fn recorded_for(sheets: [Sheet], supplier: Str) -> List<Recorded> {
  sheets_of(sheets, supplier).filter_map(recorded_on)
}

// The results that the supplier's next sheet starts from.
pub fn history_of(sheets: [Sheet], supplier: Str) -> History {
  spec entered = sheets_of(sheets, supplier).last()?.history else History {}
  claim carries(result, entered, recorded_for(sheets, supplier))

  own = sheets_of(sheets, supplier)
  newest = own.last() else return History {}
  updated(newest.history, own.filter_map(recorded_on), newest.number)
}

// Makes results that the clerk has been editing agree with the supplier's records as they are now.
pub fn caught_up(history: History, sheets: [Sheet], supplier: Str) -> History {
  claim carries(result, history, recorded_for(sheets, supplier))

  own = sheets_of(sheets, supplier)
  updated(history, own.filter_map(recorded_on), own.last()?.number else 0)
}

// The record that `sheets[at]` would get now, or none if it has no verdict. It counts the
// supplier's other records too, even those that were issued after this sheet was started.
pub fn record_for(
  sheets: [Sheet],
  at: Size,
  switching: Switching,
  inspector: Str,
  now: Moment,
) -> Record? {
  require at < sheets.size
  claim result?.outcome == sheets[at].outcome()

  // A rejection's record never eases inspection, from this lot's level or from the supplier's.
  claim if result is some(record) and record.outcome == :rejected {
    record.next.level != :reduced
      and Int(record.next.level) >= Int(sheets[at].level())
      and Int(record.next.level)
        >= Int(history_of(sheets, sheets[at].delivery.supplier).level(switching))
  }

  // Every record gives the standing that the supplier's results will lead to.
  claim if result is some(record) {
    recorded = Recorded { sheet: sheets[at].number, outcome: record.outcome, hold: record.hold }
    sheets_of(sheets, sheets[at].delivery.supplier).last() is some(newest)
      and record.next == history_with(sheets, at, recorded, newest).standing(switching)
  }

  sheet = sheets[at]
  supplier = sheet.delivery.supplier
  outcome = try sheet.outcome()
  own = sheets_of(sheets, supplier)
  newest = own.last() else panic("a sheet is one of its own supplier's")

  // A rejection that's signed again keeps any hold that it still has.
  hold = if outcome == :rejected { sheet.records.last()?.hold } else { none }
  var recorded = Recorded { sheet: sheet.number, outcome, hold }
  var next = history_with(sheets, at, recorded, newest).standing(switching)
  if outcome == :rejected {
    floor = floor_after_rejecting(sheet, sheets, switching)
    if next.level.is_easier_than(floor) {
      recorded.hold = Hold { level: floor, newest_sheet: newest.number }
      next = history_with(sheets, at, recorded, newest).standing(switching)
    }
  }

  Record { at: now, inspector, outcome, next, switching, hold: recorded.hold }
}

// `later` is `sheets` once the record has been issued. The supplier's next sheet then starts from
// just what the record says, so a rejection doesn't ease that either.
pub proof fn the_next_sheet_follows_the_record(
  sheets: [Sheet],
  later: [Sheet],
  at: Size,
  record: Record,
) {
  require at < sheets.size and later.size == sheets.size
  require record_for(sheets, at, record.switching, record.inspector, record.at) == record
  require later[..at] == sheets[..at] and later[at + 1..] == sheets[at + 1..]

  spec was = sheets[at]
  spec now = later[at]

  require now.records.last() == record
  require now.number == was.number and now.delivery == was.delivery and now.history == was.history

  claim history_of(later, now.delivery.supplier).standing(record.switching) == record.next

  // Issuing changes one result in the supplier's list, and nothing else that the next sheet reads.
  spec supplier = was.delivery.supplier
  spec recorded = Recorded { sheet: was.number, outcome: record.outcome, hold: record.hold }
  split_at(sheets, at)
  split_at(later, at)
  prove recorded_on(now) == recorded
  prove recorded_for(later, supplier)
    == recorded_for(sheets[..at], supplier) + [recorded] + recorded_for(sheets[at + 1..], supplier)
  prove sheets_of(later, supplier).last()?.number == sheets_of(sheets, supplier).last()?.number
  prove sheets_of(later, supplier).last()?.history == sheets_of(sheets, supplier).last()?.history
  prove sheets_of(sheets, supplier).last() is some(newest)
    and history_of(later, supplier) == history_with(sheets, at, recorded, newest)
}

proof fn split_at(sheets: [Sheet], at: Size) {
  require at < sheets.size

  spec name = sheets[at].delivery.supplier
  claim sheets_of(sheets, name)
    == sheets_of(sheets[..at], name) + [sheets[at]] + sheets_of(sheets[at + 1..], name)
}

// The supplier's results as they'll be once `sheets[at]` counts as `recorded`.
fn history_with(sheets: [Sheet], at: Size, recorded: Recorded, newest: Sheet) -> History {
  claim if recorded.comes_last(newest.number) { result.upholds(recorded.lot()) }

  supplier = sheets[at].delivery.supplier
  all = recorded_for(sheets[..at], supplier) + [recorded] + recorded_for(sheets[at + 1..], supplier)
  updated(newest.history, all, newest.number)
}

// The easiest level that a rejection may leave the supplier on. The results on the rejected sheet
// can differ from the newest sheet's, and the plan may have changed, so the strictest counts.
fn floor_after_rejecting(sheet: Sheet, sheets: [Sheet], switching: Switching) -> Level {
  claim result != :reduced and Int(result) >= Int(sheet.level())
  claim Int(result) >= Int(history_of(sheets, sheet.delivery.supplier).level(switching))

  supplier = sheet.delivery.supplier
  current = history_of(sheets, supplier).standing(switching)
  (listed, _) = refreshed(sheet.history, recorded_for(sheets, supplier))
  by_its_own_results = listed.standing(switching).after(:rejected, switching)
  stricter(sheet.level(), stricter(current.level, by_its_own_results.level))
}
