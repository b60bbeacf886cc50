import json
import ./sheet { Delivery }
import ./suppliers_helpers {
  Details, Steps, accept, after_steps, correct, give, issue, next_sheet_level, receive, results,
  usual, with_a_held_rejection,
}
import ./switching { Outcome }

test "a rejection counts the results that were corrected on its own, older sheet" {
  var sheets = List<Sheet>()
  for _ in 0..2 { receive(edit sheets, "Acme") }
  correct(edit sheets[0], List.filled(each(1, 2), Outcome.rejected))
  expect issue(edit sheets, 0) == :tightened and next_sheet_level(sheets) == :tightened
}

test "a rejection doesn't ease inspection after the switching rules are loosened" {
  var sheets = List<Sheet>()
  receive(edit sheets, "Acme", by_hand: [:rejected, :accepted, :rejected, :accepted])
  looser = Switching { ..usual, window: 2 }
  expect issue(edit sheets, 0, rules: looser) == :tightened
  expect next_sheet_level(sheets, rules: looser) == :tightened
}

test "a rejection doesn't ease inspection after the sheets that tightened it are deleted" {
  var sheets = List<Sheet>()
  for at in 0..2 {
    receive(edit sheets, "Acme")
    _ = issue(edit sheets, at)
  }

  receive(edit sheets, "Acme")
  sheets.remove_range(0, 2)
  expect issue(edit sheets, 0) == :tightened and next_sheet_level(sheets) == :tightened
}

test "a rejection doesn't ease inspection when it's signed, or given new results, after later lots" {
  var sheets = List<Sheet>()
  receive(edit sheets, "Acme", by_hand: [:rejected, :rejected])
  is_revision = each(false, true)
  if is_revision { _ = issue(edit sheets, 0) }
  for at in 1..=5 {
    receive(edit sheets, "Acme")
    _ = accept(edit sheets, at)
  }

  expect next_sheet_level(sheets) == :normal
  sheets[0].reopen()
  if is_revision { correct(edit sheets[0], [:accepted, :rejected, :rejected]) }
  expect issue(edit sheets, 0) == :tightened and next_sheet_level(sheets) == :tightened
  expect results(sheets).count(outcome => outcome == :rejected) == 3
}

test "a rejection that has been withdrawn doesn't make the next one a second" {
  var sheets = List<Sheet>()
  receive(edit sheets, "Acme")
  _ = issue(edit sheets, 0)
  receive(edit sheets, "Acme")
  sheets[0].reopen()
  _ = accept(edit sheets, 0)
  expect issue(edit sheets, 1) == :normal
}

test "a held rejection is worked off by five lots drawn after it, even if it's signed again" {
  var sheets = with_a_held_rejection()
  expect accept(edit sheets, 1) == :tightened
  for at in 2..6 {
    receive(edit sheets, "Acme")
    expect sheets[at].level() == :tightened and accept(edit sheets, at) == :tightened
  }

  sheets[0].reopen()
  expect issue(edit sheets, 0) == :tightened
  receive(edit sheets, "Acme")
  expect accept(edit sheets, 6) == :normal
}

test "a hold goes if its sheet is deleted, or is revised to an acceptance" {
  var sheets = with_a_held_rejection()
  receive(edit sheets, "Acme")
  expect next_sheet_level(sheets) == :tightened and next_sheet_level(sheets[1..]) == :normal
  sheets[0].reopen()
  expect accept(edit sheets, 0) == :normal and next_sheet_level(sheets) == :normal
}

test "a hold lasts through a correction whose results still tighten inspection" {
  var sheets = with_a_held_rejection()
  sheets[0].reopen()
  correct(edit sheets[0], [:rejected, :accepted])
  expect next_sheet_level(sheets) == :tightened
}

test "a rejection that's moved to another supplier doesn't bring the first one's tightening" {
  var sheets = with_a_held_rejection()
  sheets[0].reopen()
  sheets[0].apply(:correct(Delivery { supplier: "Birch" }, History {}))
  expect issue(edit sheets, 0) == :normal
}

test "reopening from a second tab doesn't pass off a correction as what was signed" {
  var sheets = with_a_held_rejection()
  sheets[0].reopen()
  correct(edit sheets[0], [])
  sheets[0].reopen()
  expect issue(edit sheets, 0) == :normal
}

// Sheet 1 is given each of these details in turn, and is rejected and signed each time. Both
// suppliers have later lots, which were all accepted.
fn signed_with(versions: [Details], later_lots: Int) -> List<Sheet> {
  var sheets = List<Sheet>()
  receive(edit sheets, "Acme")
  for at in 1..=2 * later_lots {
    receive(edit sheets, if at % 2 == 0 { "Acme" } else { "Birch" })
    _ = accept(edit sheets, at)
  }

  for details in versions {
    give(edit sheets[0], details)
    _ = issue(edit sheets, 0)
  }

  sheets
}

test "a revision leaves each supplier where a first record with its details would have" (
  mistaken: Details,
  right: Details,
) {
  for later_lots in [0, 1, 10] {
    revised = signed_with([mistaken, right], later_lots)
    first = signed_with([right], later_lots)
    expect revised[0].record_in_force()?.next == first[0].record_in_force()?.next
    for name in ["Acme", "Birch"] { expect history_of(revised, name) == history_of(first, name) }
  }
}

test "a second repeat gives the first record's next level, and the supplier's standing by then" {
  var sheets = List<Sheet>()
  receive(edit sheets, "Acme", by_hand: [:rejected])
  _ = issue(edit sheets, 0)
  for at in 1..=6 {
    receive(edit sheets, "Acme")
    _ = accept(edit sheets, at)
    sheets[0].reopen()
    expect issue(edit sheets, 0) == :tightened
    expect sheets[0].record_in_force()?.standing() == sheets[at].record_in_force()?.next
  }
}

test "a record that's issued again as it was repeats its level, and moves nobody's results" (
  steps: Steps,
  undone: Details?,
  rules: Switching,
) {
  for good_lots in [0, 5, 15] {
    before = after_steps(steps, good_lots)
    for at, was in before {
      record = was.record_in_force() else continue
      var sheets = copy before
      sheets[at].reopen()
      if undone is some(details) { give(edit sheets[at], details) }
      respelled = Delivery { supplier: was.delivery.supplier.upper_ascii(), part: "Butt hinge" }
      sheets[at].apply(:correct(respelled, was.history))
      expect issue(edit sheets, at, rules: rules) == record.next.level and not sheets[at].is_open
      for name in ["Acme", "Birch"] { expect history_of(sheets, name) == history_of(before, name) }
    }
  }
}

const saved_before_holds: Str = embed "sheet_before_holds.json"

test "a record that eased inspection in an earlier version is still read, but isn't repeated" {
  var sheets: List<Sheet> = [json.decode<Sheet>(saved_before_holds)]
  expect sheets[0].level() == :tightened and sheets[0].record_in_force()?.next.level == :normal
  receive(edit sheets, "Acme")
  correct(edit sheets[1], [])
  sheets[0].reopen()
  expect issue(edit sheets, 0) == :tightened and next_sheet_level(sheets) == :normal
  expect sheets[0].record_in_force()?.standing().level == :normal

  // Only a revision that changes something can move the supplier.
  sheets[0].reopen()
  correct(edit sheets[0], [:accepted, :rejected, :rejected])
  expect issue(edit sheets, 0) == :tightened and next_sheet_level(sheets) == :tightened
}

test "a sheet that was saved reopened repeats its record only if its results still lead to it" {
  reopened = saved_before_holds.replace(`"is_open": false`, `"is_open": true`)
  expect json.decode<Sheet>(reopened).record_to_repeat() is none
  tightened = reopened.replace(`"level": "normal"`, `"level": "tightened"`)
  expect json.decode<Sheet>(tightened).record_to_repeat()?.next.level == :tightened
}
