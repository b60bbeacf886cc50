// The first version of a saved sheet, whose record left out any minor or major pieces set aside.
import json { Json }
import ./draw { Lot, Pick }
import ./faults { Entry }
import ./plan { Band }
import ./sheet { Delivery, Record, examined_in, grades_of, outcome_of, scheme_of }
import ./switching { History, Switching }
import ./verdict { judge_samples }

pub type SheetV1 {
  pub readonly number: Int,
  pub readonly started: Moment,
  pub readonly delivery: Delivery,
  pub readonly lot: Lot,
  pub readonly history: History,
  pub readonly band: Band,
  pub readonly switching: Switching,
  pub readonly picks: List<Pick>,
  pub readonly entries: List<Entry>,
  pub readonly records: List<Record> = [],
  pub readonly is_open: Bool = true,
}
  claim @picks.size == @band.most_pieces(@lot.size) and @entries.size == @picks.size
  claim @is_open or @records.size > 0
  claim if not @is_open {
    verdict = judge_samples(
      scheme_of(@band, @history.standing(@switching).level, @lot),
      grades_of(@entries, []),
      examined_in(@entries, []),
    )
    outcome_of(verdict) == @records[@records.size - 1].outcome
  }

pub SheetV1 is Json

// This version didn't keep a reopened sheet's signed supplier and results. They're taken to be
// unchanged if its record still has a hold, or if they still lead to that record's next level.
pub fn SheetV1.seems_as_signed(self) -> Bool {
  last = @records.last() else return false
  next = @history.standing(last.switching).after(last.outcome, last.switching)
  not @is_open or last.hold is not none or next.level == last.next.level
}
