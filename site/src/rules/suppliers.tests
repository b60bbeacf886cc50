import ./draw { Lot }
import ./faults { Fault }
import ./sheet { Arrival, Delivery }
import ./standard_plan { standard_plan }
import ./switching { Level }

const cracked = Fault { severity: :critical, name: "Cracked" }

// Adds a sheet whose lot will be rejected.
fn receive(edit sheets: List<Sheet>, supplier: Str, by_hand: List<Outcome> = []) {
  var history = history_of(sheets, supplier)
  history.lots.extend(by_hand.map(outcome => PastLot { outcome }))
  arrival = Arrival {
    delivery: Delivery { supplier },
    lot: Lot { size: 1, per_carton: 1 },
    history,
  }

  var sheet = Sheet(sheets.size + 1, arrival, standard_plan(), Clock.now(), 7)
  sheet.apply(:toggle(0, cracked))
  sheets.push(sheet)
}

fn issue(edit sheets: List<Sheet>, at: Size) -> Level {
  record = record_for(sheets[at], sheets, standard_plan().switching, "Ines", Clock.now())
    else panic("no verdict")
  sheets[at].issue(record)
  record.next.level
}

fn results(sheets: [Sheet]) -> List<Outcome> {
  history_of(sheets, "Acme").lots.map(lot => lot.outcome)
}

test "sheets that were open together both count, however the name was typed" {
  var sheets = List<Sheet>()
  for supplier in ["Acme", "Birch", "ACME"] { receive(edit sheets, supplier) }
  expect issue(edit sheets, 2) == :normal
  expect issue(edit sheets, 1) == :normal
  expect issue(edit sheets, 0) == :tightened
  expect names(sheets) == ["ACME", "Birch"]
}

test "a revised record replaces its result, and a deleted one takes it away" {
  var sheets = List<Sheet>()
  receive(edit sheets, "Acme")
  _ = issue(edit sheets, 0)
  receive(edit sheets, "Acme", by_hand: [:accepted_on_second])
  _ = issue(edit sheets, 1)
  expect results(sheets) == [:rejected, :accepted_on_second, :rejected]

  sheets[0].reopen()
  sheets[0].apply(:clear(0))
  sheets[0].apply(:pass(0))
  expect results(sheets) == [:rejected, :accepted_on_second, :rejected]
  expect issue(edit sheets, 0) == :normal
  expect results(sheets) == [:accepted, :accepted_on_second, :rejected]
  expect results(sheets[1..]) == [:accepted_on_second, :rejected]
}
