// Sheets of one piece, which the tests of suppliers and of issuing draw, judge and issue.
import ./draw { Lot }
import ./faults { Fault }
import ./issuing { record_for }
import ./sheet { Delivery, Sheet, sheet_for }
import ./suppliers { history_of }
import ./switching { History, Level, Outcome, PastLot, Switching }

pub const cracked = Fault { severity: :critical, name: "Cracked" }
pub const usual = Switching { window: 5, to_normal: 5, to_reduced: 10 }

// Adds a sheet whose lot will be rejected.
pub fn receive(edit sheets: List<Sheet>, supplier: Str, by_hand: List<Outcome> = []) {
  var history = history_of(sheets, supplier)
  history.lots.extend(by_hand.map(outcome => PastLot { outcome }))
  (lot, number) = (Lot { size: 1, per_carton: 1 }, (sheets.last()?.number else 0) + 1)
  var sheet = sheet_for(lot, number: number, supplier: supplier, history: history)
  sheet.apply(:toggle(0, cracked))
  sheets.push(sheet)
}

pub fn issue(edit sheets: List<Sheet>, at: Size, rules: Switching = usual) -> Level {
  record = record_for(sheets, at, rules, "Ines", Clock.now()) else panic("no verdict")
  sheets[at].issue(record)
  record.next.level
}

pub fn accept(edit sheets: List<Sheet>, at: Size) -> Level {
  sheets[at].apply(:clear(0))
  sheets[at].apply(:pass(0))
  issue(edit sheets, at)
}

pub fn correct(edit sheet: Sheet, by_hand: [Outcome]) {
  history = History { lots: by_hand.map(outcome => PastLot { outcome }) }
  sheet.apply(:correct(sheet.delivery, history))
}

pub fn results(sheets: [Sheet]) -> List<Outcome> {
  history_of(sheets, "Acme").lots.map(lot => lot.outcome)
}

pub fn next_sheet_level(sheets: [Sheet], rules: Switching = usual) -> Level {
  history_of(sheets, "Acme").standing(rules).level
}

// Sheet 1 is rejected on tightened inspection, while sheet 2 knows of no earlier results.
pub fn with_a_held_rejection() -> List<Sheet> {
  var sheets = List<Sheet>()
  for _ in 0..2 { receive(edit sheets, "Acme") }
  correct(edit sheets[0], [:rejected, :rejected])
  _ = issue(edit sheets, 0)
  sheets
}

pub data Details { is_acme: Bool, start: Level, results: List<Outcome> }

pub fn give(edit sheet: Sheet, details: Details) {
  delivery = Delivery { supplier: if details.is_acme { "Acme" } else { "Birch" } }
  lots = details.results.map(outcome => PastLot { outcome })
  sheet.reopen()
  sheet.apply(:correct(delivery, History { start: details.start, lots }))
}

pub type Step = receive(is_acme: Bool) | accept(u8) | reject(u8) | correct(u8, Details) | delete(u8)
pub type Steps = List<Step> where it.size <= 12

// Starts from a held rejection, and ends with a run of good lots that may have earned easing.
pub fn after_steps(steps: [Step], good_lots: Int) -> List<Sheet> {
  var sheets = with_a_held_rejection()
  for step in steps {
    match step {
      :receive(is_acme) => receive(edit sheets, if is_acme { "Acme" } else { "Birch" })
      :correct(which, details) => give(edit sheets[which % sheets.size], details)
      :delete(which) => if sheets.size > 1 { _ = sheets.remove(which % sheets.size) }
      :accept(which) | :reject(which) => {
        at = which % sheets.size
        sheets[at].reopen()
        sheets[at].apply(:clear(0))
        sheets[at].apply(if step is :accept(_) { :pass(0) } else { :toggle(0, cracked) })
        _ = issue(edit sheets, at)
      }
    }
  }

  for _ in 0..good_lots {
    receive(edit sheets, "Acme")
    _ = accept(edit sheets, sheets.size - 1)
  }

  sheets
}
