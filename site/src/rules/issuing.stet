// Works out a sheet's record, with the level that it gives the supplier's next inspection. The
// sheets are in order of number. What's proved about issuing that record is at the end.
import ./carrying { Recorded, listed_for_next_sheet, listed_for_sheet }
import ./names { name_key }
import ./sheet { Hold, Record, Sheet, Signed }
import ./suppliers { history_of, recorded_for, recorded_on, sheets_of }
import ./switching { History, Level, Standing, Switching, stricter }

// The record that `sheets[at]` would get now, or none if it has no verdict. It counts the
// supplier's other records too, even those that were issued after this sheet was started.
pub fn record_for(
  sheets: [Sheet],
  at: Size,
  switching: Switching,
  inspector: Str,
  now: Moment,
) -> Record? {
  require at < sheets.size
  claim result?.outcome == sheets[at].outcome()

  // A rejection's record never eases inspection from this lot's level.
  claim if result is some(record) and record.outcome == :rejected {
    record.next.level != :reduced and Int(record.next.level) >= Int(sheets[at].level())
  }

  // Nor does it from the supplier's, unless it only repeats the record before it.
  spec repeated = sheets[at].record_to_repeat()
  claim if result is some(record) and record.outcome == :rejected and repeated is none {
    Int(record.next.level) >= Int(history_of(sheets, sheets[at].delivery.supplier).level(switching))
  }

  // A repeat gives the same next level, unless that would break the first of those rules.
  claim (result?.present is none) == (repeated is none)
  claim if repeated is some(last) {
    eased = last.outcome == :rejected
      and (last.next.level == :reduced or Int(last.next.level) < Int(sheets[at].level()))
    result is some(record) and record.hold == last.hold and (eased or record.next == last.next)
  }

  // Every record gives the standing that the supplier's results will lead to.
  claim if result is some(record) {
    recorded = Recorded { sheet: sheets[at].number, outcome: record.outcome, hold: record.hold }
    sheets_of(sheets, sheets[at].delivery.supplier).last() is some(newest)
      and history_once_issued(sheets, at, recorded, newest) returns _
      and record.standing() == history_once_issued(sheets, at, recorded, newest).standing(switching)
  }

  sheet = sheets[at]
  outcome = try sheet.outcome()
  newest = sheets_of(sheets, sheet.delivery.supplier).last()
    else panic("a sheet is one of its own supplier's")

  // A rejection that's signed again keeps any hold that it still has.
  hold = if outcome == :rejected { sheet.hold() } else { none }
  recorded = Recorded { sheet: sheet.number, outcome, hold }
  next = history_once_issued(sheets, at, recorded, newest).standing(switching)
  record = Record { at: now, inspector, outcome, next, switching, hold }

  if sheet.record_to_repeat() is some(last) { return as_repeat(record, last, sheet.level()) }
  if outcome == :rejected { held_if_needed(record, sheets, at, newest) } else { record }
}

// The supplier's results as they'll be once `sheets[at]` counts as `recorded`.
fn history_once_issued(sheets: [Sheet], at: Size, recorded: Recorded, newest: Sheet) -> History {
  require at < sheets.size
  claim if recorded.place(newest.number).is_last { result.upholds(recorded.lot()) }

  supplier = sheets[at].delivery.supplier
  all = recorded_for(sheets[..at], supplier) + [recorded] + recorded_for(sheets[at + 1..], supplier)
  listed_for_next_sheet(newest.history, all, newest.number)
}

// A repeat gives the `last` record's next level again, and beside it the supplier's present one.
fn as_repeat(record: Record, last: Record, level: Level) -> Record {
  // A rejection from before there were holds may have eased inspection, which no new record may do.
  least = Standing { level }.after(:rejected, last.switching)
  eased = last.outcome == :rejected and last.next.level.is_easier_than(least.level)
  Record { ..record, next: if eased { least } else { last.next }, present: record.next }
}

// A rejection gets a new hold if it would otherwise leave the supplier on too easy a level.
fn held_if_needed(record: Record, sheets: [Sheet], at: Size, newest: Sheet) -> Record {
  require record.outcome == :rejected and at < sheets.size

  floor = floor_after_rejecting(sheets[at], sheets, record.switching)
  if not record.next.level.is_easier_than(floor) { return record }
  hold = Hold { level: floor, newest_sheet: newest.number }
  recorded = Recorded { sheet: sheets[at].number, outcome: :rejected, hold }
  next = history_once_issued(sheets, at, recorded, newest).standing(record.switching)
  Record { ..record, next, hold }
}

// The easiest level that a rejection may leave the supplier on. The results on the rejected sheet
// can differ from the newest sheet's, and the plan may have changed, so the strictest counts.
fn floor_after_rejecting(sheet: Sheet, sheets: [Sheet], switching: Switching) -> Level {
  claim result != :reduced and Int(result) >= Int(sheet.level())
  claim Int(result) >= Int(history_of(sheets, sheet.delivery.supplier).level(switching))

  supplier = sheet.delivery.supplier
  current = history_of(sheets, supplier).standing(switching)
  numbers = Set.of(sheet.history.lots.filter_map(lot => lot.sheet))
  known = recorded_for(sheets, supplier).filter(one => numbers.has(one.sheet))
  listed = listed_for_sheet(sheet.history, known, sheet.number)
  by_its_own_results = listed.standing(switching).after(:rejected, switching)
  stricter(sheet.level(), stricter(current.level, by_its_own_results.level))
}

// `later` is `sheets` once the record has been issued. The supplier's next sheet then starts from
// the record's next level, or for a repeat, from the one that it says applies now.
pub proof fn the_next_sheet_follows_the_record(
  sheets: [Sheet],
  later: [Sheet],
  at: Size,
  record: Record,
) {
  require at < sheets.size and later.size == sheets.size
  require record_for(sheets, at, record.switching, record.inspector, record.at) == record
  require later[..at] == sheets[..at] and later[at + 1..] == sheets[at + 1..]

  spec was = sheets[at]
  spec now = later[at]

  require now.records.last() == record and not now.is_open
  require now.number == was.number and now.delivery == was.delivery and now.history == was.history

  claim history_of(later, now.delivery.supplier).standing(record.switching) == record.standing()

  // Once it's closed, the sheet counts just as `record_for` supposed that it would.
  spec recorded = Recorded { sheet: was.number, outcome: record.outcome, hold: record.hold }
  split_at(sheets, at, was.delivery.supplier)
  prove now.signed is none and now.hold() == record.hold
  prove recorded_on(now) == recorded
  history_is_as_foretold(sheets, later, at, recorded)
}

// `before[at]` is reopened, and may be corrected, to give `sheets`. If it's then issued with the
// same outcome, supplier and results, `later` has every supplier's results just as they were.
pub proof fn issuing_again_changes_no_results(
  before: [Sheet],
  sheets: [Sheet],
  later: [Sheet],
  at: Size,
  record: Record,
  supplier: Str,
) {
  require at < before.size and sheets.size == before.size and later.size == before.size
  require later[..at] == before[..at] and later[at + 1..] == before[at + 1..]
  require record_for(sheets, at, record.switching, record.inspector, record.at) == record

  spec was = before[at]
  spec open = sheets[at]
  spec now = later[at]

  // This is what reopening, correcting and issuing do.
  require not was.is_open and not now.is_open and now.number == was.number
  require open.signed == Signed { supplier: was.delivery.supplier, history: was.history }
  require open.records == was.records and now.records.last() == record
  require now.delivery == open.delivery and now.history == open.history

  require was.records.last()?.outcome == record.outcome and now.history == was.history
  require name_key(now.delivery.supplier) == name_key(was.delivery.supplier)

  // These only say that the lists fit in memory.
  require recorded_for(before, supplier) returns _ and recorded_for(later, supplier) returns _
  require recorded_for(before[..at], supplier) returns _
  require recorded_for(before[at + 1..], supplier) returns _

  claim history_of(later, supplier) == history_of(before, supplier)

  prove open.record_to_repeat() == was.records.last()
  spec recorded = Recorded { sheet: was.number, outcome: record.outcome, hold: record.hold }
  prove recorded_on(was) == recorded and recorded_on(now) == recorded
  if name_key(was.delivery.supplier) != name_key(supplier) {
    split_at(before, at, supplier)
    split_at(later, at, supplier)
    prove sheets_of(later, supplier) == sheets_of(before, supplier)
    return
  }

  history_around(before, at, supplier, recorded)
  history_around(later, at, supplier, recorded)
}

proof fn split_at(sheets: [Sheet], at: Size, name: Str) {
  require at < sheets.size

  spec earlier = sheets_of(sheets[..at], name)
  spec later = sheets_of(sheets[at + 1..], name)
  spec is_own = name_key(sheets[at].delivery.supplier) == name_key(name)
  claim if is_own {
    sheets_of(sheets, name) == earlier + [sheets[at]] + later
  } else {
    sheets_of(sheets, name) == earlier + later
  }
}

proof fn history_around(sheets: [Sheet], at: Size, name: Str, recorded: Recorded) {
  require at < sheets.size and name_key(sheets[at].delivery.supplier) == name_key(name)
  require recorded_on(sheets[at]) == recorded

  spec newest = sheets_of(sheets[at + 1..], name).last() else sheets[at]
  claim sheets_of(sheets, name).last() == newest
  claim recorded_for(sheets, name)
    == recorded_for(sheets[..at], name) + [recorded] + recorded_for(sheets[at + 1..], name)
  claim history_of(sheets, name) == history_once_issued(sheets, at, recorded, newest)

  split_at(sheets, at, name)

  // The two lists agree in the very calls that history_of and history_once_issued make.
  spec own = sheets[at].delivery.supplier
  prove sheets_of(sheets[..at], own) == sheets_of(sheets[..at], name)
  prove sheets_of(sheets[at + 1..], own) == sheets_of(sheets[at + 1..], name)
  prove sheets_of(sheets, name).filter_map(recorded_on)
    == recorded_for(sheets[..at], own) + [recorded] + recorded_for(sheets[at + 1..], own)
}

// Issuing changes one result in the supplier's list, and nothing else that the next sheet reads.
proof fn history_is_as_foretold(sheets: [Sheet], later: [Sheet], at: Size, recorded: Recorded) {
  require at < sheets.size and later.size == sheets.size
  require later[..at] == sheets[..at] and later[at + 1..] == sheets[at + 1..]

  spec was = sheets[at]
  spec now = later[at]
  spec supplier = was.delivery.supplier
  spec newest = sheets_of(sheets[at + 1..], supplier).last() else was

  require now.number == was.number and now.delivery == was.delivery and now.history == was.history
  require recorded_on(now) == recorded
    and history_once_issued(sheets, at, recorded, newest) returns _

  claim history_of(later, supplier) == history_once_issued(sheets, at, recorded, newest)

  history_around(later, at, supplier, recorded)
}
