import ./standard_plan { standard_plan }
import ./switching { PastLot }

const bent = Fault { severity: :major, name: "Bent" }

// A sheet that has just been drawn, for any test that needs one without going through Receive.
pub fn sheet_for(
  lot: Lot,
  number: Int = 1,
  supplier: Str = "Acme",
  history: History = History {},
  requirements: Requirements? = none,
  bands: Bands? = none,
  seed: Int = 7,
) -> Sheet {
  arrival = Arrival { delivery: Delivery { supplier, part: "Hinge" }, lot, history, requirements }
  var plan = standard_plan()
  if bands is some(own) { plan.bands = own }
  Sheet(number, arrival, plan, Clock.now(), seed)
}

fn hinges() -> Sheet {
  var sheet = sheet_for(Lot { size: 4000, per_carton: 100 })
  for at in 0..50 { sheet.apply(:pass(at)) }
  sheet
}

fn record_of(outcome: Outcome) -> Record {
  Record {
    at: Clock.now(),
    inspector: "Ines",
    outcome,
    next: Standing { level: :normal },
    switching: standard_plan().switching,
  }
}

test "each correction changes the verdict, and none changes the draw" {
  var sheet = hinges()
  expect sheet.verdict() == :accepted(:first)
  sheet.apply(:toggle(3, bent))
  sheet.apply(:toggle(49, bent))
  expect sheet.verdict() == :unfinished(:second)
  sheet.apply(:clear(3))
  expect sheet.verdict() == :unfinished(:first)
  expect sheet.picks == hinges().picks
}

test "correcting the supplier's record asks for more pieces from the same draw" {
  var sheet = hinges()
  sheet.apply(
    :correct(Delivery {}, History { lots: List.filled(2, PastLot { outcome: :rejected }) })
  )
  expect sheet.scheme().first == 80 and sheet.verdict() == :unfinished(:first)
  expect sheet.picks == hinges().picks
}

test "a record has to give the verdict, and locks the sheet until it's reopened" {
  var sheet = hinges()
  sheet.issue(record_of(:rejected))
  expect sheet.is_open
  sheet.issue(record_of(:accepted))
  sheet.issue(record_of(:accepted))
  sheet.apply(:clear(0))
  expect sheet.records.size == 1 and sheet.verdict() == :accepted(:first)
  sheet.reopen()
  sheet.apply(:clear(0))
  sheet.issue(record_of(:accepted))
  expect sheet.is_open and sheet.verdict() == :unfinished(:first)
}

test "a saved acceptance with an unexamined piece isn't read" {
  var sheet = hinges()
  sheet.issue(record_of(:accepted))
  saved = json.encode(sheet)
  expect json.try_decode<Sheet>(saved) == sheet
  expect json.try_decode<Sheet>(saved.replace(`"is_passed":true`, `"is_passed":false`)) is none
}

test "a rejection's record is refused if a correction has since made the sheet stricter" {
  var sheet = hinges()
  for at in 0..4 { sheet.apply(:toggle(at, bent)) }
  sheet.apply(:correct(Delivery {}, History { start: :tightened }))
  sheet.issue(record_of(:rejected))
  expect sheet.is_open
  sheet.issue(Record { ..record_of(:rejected), next: Standing { level: :tightened } })
  expect not sheet.is_open
}

test "an issued record's quantities can't be corrected until it's reopened" {
  var sheet = hinges()
  sheet.issue(record_of(:accepted))
  resize = Change.resize(Lot { size: 3995, per_carton: 100 }, standard_plan().bands)
  expect sheet.after([resize]) == sheet
  sheet.reopen()
  expect sheet.after([resize]).lot.size == 3995
}
