import json
import ./draw { Lot }
import ./faults { Fault }
import ./sheet { Delivery, sheet_for }
import ./switching { Outcome, PastLot }

const cracked = Fault { severity: :critical, name: "Cracked" }
const usual = Switching { window: 5, to_normal: 5, to_reduced: 10 }

// Adds a sheet whose lot will be rejected.
fn receive(edit sheets: List<Sheet>, supplier: Str, by_hand: List<Outcome> = []) {
  var history = history_of(sheets, supplier)
  history.lots.extend(by_hand.map(outcome => PastLot { outcome }))
  (lot, number) = (Lot { size: 1, per_carton: 1 }, (sheets.last()?.number else 0) + 1)
  var sheet = sheet_for(lot, number: number, supplier: supplier, history: history)
  sheet.apply(:toggle(0, cracked))
  sheets.push(sheet)
}

fn issue(edit sheets: List<Sheet>, at: Size, rules: Switching = usual) -> Level {
  record = record_for(sheets, at, rules, "Ines", Clock.now()) else panic("no verdict")
  sheets[at].issue(record)
  record.next.level
}

fn results(sheets: [Sheet]) -> List<Outcome> {
  history_of(sheets, "Acme").lots.map(lot => lot.outcome)
}

test "sheets that were open together both count, however the name was typed" {
  var sheets = List<Sheet>()
  for supplier in ["Acme", "Birch", "ACME"] { receive(edit sheets, supplier) }
  expect issue(edit sheets, 2) == :normal
  expect issue(edit sheets, 1) == :normal
  expect issue(edit sheets, 0) == :tightened
  expect names(sheets) == ["ACME", "Birch"]
}

test "a revised record replaces its result, and a deleted one takes it away" {
  var sheets = List<Sheet>()
  receive(edit sheets, "Acme")
  _ = issue(edit sheets, 0)
  receive(edit sheets, "Acme", by_hand: [:accepted_on_second])
  _ = issue(edit sheets, 1)
  expect results(sheets) == [:rejected, :accepted_on_second, :rejected]

  sheets[0].reopen()
  sheets[0].apply(:clear(0))
  sheets[0].apply(:pass(0))
  expect results(sheets) == [:rejected, :accepted_on_second, :rejected]
  expect issue(edit sheets, 0) == :normal
  expect results(sheets) == [:accepted, :accepted_on_second, :rejected]
  expect results(sheets[1..]) == [:accepted_on_second, :rejected]
}

fn accept(edit sheets: List<Sheet>, at: Size) -> Level {
  sheets[at].apply(:clear(0))
  sheets[at].apply(:pass(0))
  issue(edit sheets, at)
}

fn correct(edit sheet: Sheet, by_hand: [Outcome]) {
  history = History { lots: by_hand.map(outcome => PastLot { outcome }) }
  sheet.apply(:correct(sheet.delivery, history))
}

fn next_sheet_level(sheets: [Sheet], rules: Switching = usual) -> Level {
  history_of(sheets, "Acme").standing(rules).level
}

test "a rejection counts the results that were corrected on its own, older sheet" {
  var sheets = List<Sheet>()
  for _ in 0..2 { receive(edit sheets, "Acme") }
  correct(edit sheets[0], List.filled(each(1, 2), Outcome.rejected))
  expect issue(edit sheets, 0) == :tightened and next_sheet_level(sheets) == :tightened
}

test "a rejection doesn't ease inspection after the switching rules are loosened" {
  var sheets = List<Sheet>()
  receive(edit sheets, "Acme", by_hand: [:rejected, :accepted, :rejected, :accepted])
  looser = Switching { ..usual, window: 2 }
  expect issue(edit sheets, 0, rules: looser) == :tightened
  expect next_sheet_level(sheets, rules: looser) == :tightened
}

test "a rejection doesn't ease inspection after the sheets that tightened it are deleted" {
  var sheets = List<Sheet>()
  for at in 0..2 {
    receive(edit sheets, "Acme")
    _ = issue(edit sheets, at)
  }

  receive(edit sheets, "Acme")
  sheets.remove_range(0, 2)
  expect issue(edit sheets, 0) == :tightened and next_sheet_level(sheets) == :tightened
}

test "a rejection doesn't ease inspection when it's signed, or given new results, after later lots" {
  var sheets = List<Sheet>()
  receive(edit sheets, "Acme", by_hand: [:rejected, :rejected])
  is_revision = each(false, true)
  if is_revision { _ = issue(edit sheets, 0) }
  for at in 1..=5 {
    receive(edit sheets, "Acme")
    _ = accept(edit sheets, at)
  }

  expect next_sheet_level(sheets) == :normal
  sheets[0].reopen()
  if is_revision { correct(edit sheets[0], [:accepted, :rejected, :rejected]) }
  expect issue(edit sheets, 0) == :tightened and next_sheet_level(sheets) == :tightened
  expect results(sheets).count(outcome => outcome == :rejected) == 3
}

// Sheet 1 is rejected on tightened inspection, while sheet 2 knows of no earlier results.
fn with_a_held_rejection() -> List<Sheet> {
  var sheets = List<Sheet>()
  for _ in 0..2 { receive(edit sheets, "Acme") }
  correct(edit sheets[0], [:rejected, :rejected])
  _ = issue(edit sheets, 0)
  sheets
}

test "a held rejection is worked off by five lots drawn after it, even if it's signed again" {
  var sheets = with_a_held_rejection()
  expect accept(edit sheets, 1) == :tightened
  for at in 2..6 {
    receive(edit sheets, "Acme")
    expect sheets[at].level() == :tightened and accept(edit sheets, at) == :tightened
  }

  sheets[0].reopen()
  expect issue(edit sheets, 0) == :tightened
  receive(edit sheets, "Acme")
  expect accept(edit sheets, 6) == :normal
}

test "a hold goes if its sheet is deleted, or is revised to an acceptance" {
  var sheets = with_a_held_rejection()
  receive(edit sheets, "Acme")
  expect next_sheet_level(sheets) == :tightened and next_sheet_level(sheets[1..]) == :normal
  sheets[0].reopen()
  expect accept(edit sheets, 0) == :normal and next_sheet_level(sheets) == :normal
}

test "a rejection that has been withdrawn doesn't make the next one a second" {
  var sheets = List<Sheet>()
  receive(edit sheets, "Acme")
  _ = issue(edit sheets, 0)
  receive(edit sheets, "Acme")
  sheets[0].reopen()
  _ = accept(edit sheets, 0)
  expect issue(edit sheets, 1) == :normal
}

const saved_before_holds: Str = embed "sheet_before_holds.json"

test "a record that eased inspection in an earlier version is still read, but isn't repeated" {
  var sheets: List<Sheet> = [json.decode<Sheet>(saved_before_holds)]
  expect sheets[0].level() == :tightened and sheets[0].record_in_force()?.next.level == :normal
  receive(edit sheets, "Acme")
  correct(edit sheets[1], [])
  sheets[0].reopen()
  expect issue(edit sheets, 0) == :tightened and next_sheet_level(sheets) == :normal
  expect sheets[0].record_in_force()?.standing().level == :normal

  // Only a revision that changes something can move the supplier.
  sheets[0].reopen()
  correct(edit sheets[0], [:accepted, :rejected, :rejected])
  expect issue(edit sheets, 0) == :tightened and next_sheet_level(sheets) == :tightened
}

test "a sheet that was saved reopened repeats its record only if its results still lead to it" {
  reopened = saved_before_holds.replace(`"is_open": false`, `"is_open": true`)
  expect json.decode<Sheet>(reopened).record_to_repeat() is none
  tightened = reopened.replace(`"level": "normal"`, `"level": "tightened"`)
  expect json.decode<Sheet>(tightened).record_to_repeat()?.next.level == :tightened
}

test "a second repeat gives the first record's next level, and the supplier's standing by then" {
  var sheets = List<Sheet>()
  receive(edit sheets, "Acme", by_hand: [:rejected])
  _ = issue(edit sheets, 0)
  for at in 1..=6 {
    receive(edit sheets, "Acme")
    _ = accept(edit sheets, at)
    sheets[0].reopen()
    expect issue(edit sheets, 0) == :tightened
    expect sheets[0].record_in_force()?.standing() == sheets[at].record_in_force()?.next
  }
}

test "reopening from a second tab doesn't pass off a correction as what was signed" {
  var sheets = with_a_held_rejection()
  sheets[0].reopen()
  correct(edit sheets[0], [])
  sheets[0].reopen()
  expect issue(edit sheets, 0) == :normal
}

// The supplier's results by their sheets' numbers, with 0 for one that was entered by hand.
fn order(sheets: [Sheet]) -> List<Int> {
  history_of(sheets, "Acme").lots.map(lot => lot.sheet else 0)
}

test "sheets count by number, and a result that was entered by hand stays after those before it" {
  var sheets = List<Sheet>()
  for _ in 0..3 { receive(edit sheets, "Acme") }
  _ = accept(edit sheets, 2)
  receive(edit sheets, "Acme", by_hand: [:accepted])
  for at in [3, 1, 0] { _ = accept(edit sheets, at) }
  expect order(sheets) == [1, 2, 3, 0, 4]
}

test "a held rejection counts after a sheet that was drawn before it, however late that's signed" {
  var sheets = with_a_held_rejection()
  receive(edit sheets, "Acme")
  for at in [2, 1] { _ = accept(edit sheets, at) }
  expect order(sheets) == [2, 1, 3]
  sheets[0].reopen()
  _ = accept(edit sheets, 0)
  expect order(sheets) == [1, 2, 3]
}

test "a sheet that was drawn with its results out of order keeps them, but its record puts them right" {
  var sheets = List<Sheet>()
  rejected = each(1, 2)
  for number in 1..=5 {
    receive(edit sheets, "Acme")
    _ = if number == rejected {
      issue(edit sheets, number - 1)
    } else {
      accept(edit sheets, number - 1)
    }
  }

  receive(edit sheets, "Acme")
  var swapped = copy sheets[5].history
  swapped.lots.swap(0, 1)
  sheets[5].apply(:correct(Delivery { supplier: "Acme" }, swapped))
  expect issue(edit sheets, 5) == if rejected == 2 { :tightened } else { :normal }
  expect order(sheets) == [1, 2, 3, 4, 5, 6] and sheets[5].history == swapped
}

test "an extra space in a name doesn't lose the supplier's rejections" {
  var sheets = List<Sheet>()
  receive(edit sheets, "Acme Ltd", by_hand: [:rejected, :rejected])
  receive(edit sheets, "Acme  Ltd")
  expect sheets[1].level() == :tightened
}

test "names that look alike are one supplier's, and names with other words aren't" {
  gap = each(" ", "  ", "\t", "\u{a0}", "\u{202f}", " \u{3000}")
  typed = each("Café{gap}Ltd", "{gap}CAFÉ{gap}LTD{gap}", "cafe\u{301}{gap}ltd")
  var sheets = List<Sheet>()
  for supplier in ["Café Ltd", "CaféLtd", "Café", "Cafe Ltd", typed] {
    receive(edit sheets, supplier)
  }

  expect sheets_of(sheets, typed).map(sheet => sheet.number) == [1, 5]
  expect names(sheets).size == 4
}

test "a rejection that's moved to another supplier doesn't bring the first one's tightening" {
  var sheets = with_a_held_rejection()
  sheets[0].reopen()
  sheets[0].apply(:correct(Delivery { supplier: "Birch" }, History {}))
  expect issue(edit sheets, 0) == :normal
}

data Details { is_acme: Bool, start: Level, results: List<Outcome> }

fn give(edit sheet: Sheet, details: Details) {
  delivery = Delivery { supplier: if details.is_acme { "Acme" } else { "Birch" } }
  lots = details.results.map(outcome => PastLot { outcome })
  sheet.reopen()
  sheet.apply(:correct(delivery, History { start: details.start, lots }))
}

// Sheet 1 is given each of these details in turn, and is rejected and signed each time. Both
// suppliers have later lots, which were all accepted.
fn signed_with(versions: [Details], later_lots: Int) -> List<Sheet> {
  var sheets = List<Sheet>()
  receive(edit sheets, "Acme")
  for at in 1..=2 * later_lots {
    receive(edit sheets, if at % 2 == 0 { "Acme" } else { "Birch" })
    _ = accept(edit sheets, at)
  }

  for details in versions {
    give(edit sheets[0], details)
    _ = issue(edit sheets, 0)
  }

  sheets
}

test "a revision leaves each supplier where a first record with its details would have" (
  mistaken: Details,
  right: Details,
) {
  for later_lots in [0, 1, 10] {
    revised = signed_with([mistaken, right], later_lots)
    first = signed_with([right], later_lots)
    expect revised[0].record_in_force()?.next == first[0].record_in_force()?.next
    for name in ["Acme", "Birch"] { expect history_of(revised, name) == history_of(first, name) }
  }
}

test "a hold lasts through a correction whose results still tighten inspection" {
  var sheets = with_a_held_rejection()
  sheets[0].reopen()
  correct(edit sheets[0], [:rejected, :accepted])
  expect next_sheet_level(sheets) == :tightened
}

type Step = receive(is_acme: Bool) | accept(u8) | reject(u8) | correct(u8, Details) | delete(u8)
type Steps = List<Step> where it.size <= 12

// Starts from a held rejection, and ends with a run of good lots that may have earned easing.
fn after_steps(steps: [Step], good_lots: Int) -> List<Sheet> {
  var sheets = with_a_held_rejection()
  for step in steps {
    match step {
      :receive(is_acme) => receive(edit sheets, if is_acme { "Acme" } else { "Birch" })
      :correct(which, details) => give(edit sheets[which % sheets.size], details)
      :delete(which) => if sheets.size > 1 { _ = sheets.remove(which % sheets.size) }
      :accept(which) | :reject(which) => {
        at = which % sheets.size
        sheets[at].reopen()
        sheets[at].apply(:clear(0))
        sheets[at].apply(if step is :accept(_) { :pass(0) } else { :toggle(0, cracked) })
        _ = issue(edit sheets, at)
      }
    }
  }

  for _ in 0..good_lots {
    receive(edit sheets, "Acme")
    _ = accept(edit sheets, sheets.size - 1)
  }

  sheets
}

test "a record that's issued again as it was repeats its level, and moves nobody's results" (
  steps: Steps,
  undone: Details?,
  rules: Switching,
) {
  for good_lots in [0, 5, 15] {
    before = after_steps(steps, good_lots)
    for at, was in before {
      record = was.record_in_force() else continue
      var sheets = copy before
      sheets[at].reopen()
      if undone is some(details) { give(edit sheets[at], details) }
      respelled = Delivery { supplier: was.delivery.supplier.upper_ascii(), part: "Butt hinge" }
      sheets[at].apply(:correct(respelled, was.history))
      expect issue(edit sheets, at, rules: rules) == record.next.level and not sheets[at].is_open
      for name in ["Acme", "Birch"] { expect history_of(sheets, name) == history_of(before, name) }
    }
  }
}

test "results count in order of delivery, and a held one after the sheets that were drawn by then" (
  steps: Steps,
) {
  sheets = after_steps(steps, 15)
  var expected = List<Int>()
  own = sheets_of(sheets, "Acme").filter(sheet => not sheet.records.is_empty())
  for number in 1..=30 {
    expected.extend(
      own.filter(it => it.number == number and it.hold() is none).map(it => it.number)
    )
    expected.extend(own.filter(it => it.hold()?.newest_sheet == number).map(it => it.number))
  }

  expect order(sheets).filter(number => number > 0) == expected
}
