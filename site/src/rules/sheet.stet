// One lot's inspection sheet, from the draw to the record. This file has the type and its draw, and
// each of the module's parts has one job that's done with it.
import json { Json }
import ./amounts { Amount }
import ./draw { Lot, Pick, all_differ, cartons_of, deal, draw }
import ./faults { Entry, Fault, Grade, Severity }
import ./measurements { Measurement, Quantity }
import ./names { name_key }
import ./parts { Requirements }
import ./plan { Band, Bands, Plan, Spread }
import ./scheme { Scheme }
import ./sheet_v1 { SheetV1 }
import ./switching { History, Level, Outcome, Standing, Switching }
import ./trays
import ./verdict { Verdict, judge, judge_samples }

part sheet/changes, sheet/judging, sheet/quantities, sheet/records, sheet/saving

pub data Delivery { supplier: Text = "", part: Text = "", reference: Text = "" }

// What the clerk enters before the draw, and the part's requirements if it's listed.
pub data Arrival {
  delivery: Delivery,
  lot: Lot,
  history: History,
  requirements: Requirements? = none,
}

// A sheet has its own copy of its band and of its part's requirements, so no edit to the plan or
// the parts can alter a verdict. With no requirements, it offers the plan's faults as they are now.
pub type Sheet {
  pub readonly number: Int,
  pub readonly started: Moment,
  pub readonly delivery: Delivery,
  pub readonly lot: Lot,
  pub readonly history: History,
  pub readonly band: Band,
  pub readonly switching: Switching,
  // Enough pieces for both samples at any level, with an entry for each. Any beyond those were
  // worked on before the lot was corrected.
  pub readonly picks: List<Pick>,
  pub readonly entries: List<Entry>,
  // Every revision of its record, oldest first.
  pub readonly records: List<Record> = [],
  pub readonly is_open: Bool = true,
  // Only a reopened sheet has this.
  pub readonly signed: Signed? = none,
  pub readonly requirements: Requirements? = none,
  // The draw before each correction of the quantities, oldest first.
  pub readonly earlier: List<Drawn> = [],
  // This is empty until the quantities are first corrected, since the picks reach every carton that
  // was drawn. A smaller lot's may not, so each correction lists them all here, though an earlier
  // version's didn't. Read `drawn_cartons`, which covers every case.
  pub readonly kept_cartons: List<Int> = [],
}
  claim @picks.size >= @band.most_pieces(@lot.size) and @entries.size == @picks.size
  claim @picks.size == @band.most_pieces(@lot.size) or @earlier.size > 0
  // While a record is in force, it says what the entries do. This calls none of Sheet's methods, so
  // that a saved sheet can be tested against it as it's read.
  claim @is_open or (@records.size > 0 and @signed is none)
  claim if not @is_open {
    verdict = judge(
      scheme_of(@band, @history.standing(@switching).level, @lot),
      grades_of(@entries, measurements_of(@requirements)),
      examined_in(@entries, measurements_of(@requirements)),
    )
    outcome_of(verdict) == @records[@records.size - 1].outcome
  }
  // Nothing adds, drops or swaps a carton, and that goes for any method that's added later.
  claim every method {
    every carton: Int {
      @drawn_cartons().has(carton) == (old @drawn_cartons()).has(carton)
    }
  }
  // Only other quantities change which of their pieces are pulled.
  claim every method { @picks == old @picks or @lot != old @lot }
  claim every method except [apply, resize] { @lot == old @lot }
  // Only a change that's applied to this very sheet gives it other requirements.
  claim every method except [apply] { @requirements == old @requirements }

pub fn Sheet.new(number: Int, arrival: Arrival, plan: Plan, started: Moment, seed: Int) -> Sheet {
  claim every entry in result.entries { entry == Entry {} }
  claim result.lot == arrival.lot and result.band == plan.bands.covering(arrival.lot.size)
  claim all_differ(result.picks) and every pick in result.picks { arrival.lot.has(pick) }
  claim result.number == number and result.delivery == arrival.delivery
  claim result.history == arrival.history and result.switching == plan.switching
  claim result.requirements == arrival.requirements and result.kept_cartons.is_empty()

  lot = arrival.lot
  band = plan.bands.covering(lot.size)
  count = band.most_pieces(lot.size)
  Sheet {
    number,
    started,
    delivery: arrival.delivery,
    lot,
    history: arrival.history,
    band,
    switching: plan.switching,
    picks: draw(lot, band.cartons, count, seed),
    entries: List.filled(count, Entry {}),
    requirements: arrival.requirements,
  }
}

// This includes any that are in reserve, for a second sample or a stricter level.
pub fn Sheet.drawn_cartons(self) -> Set<Int> {
  spec sampled = @picks[..@band.most_pieces(@lot.size)]
  claim every carton: Int {
    result.has(carton)
      == (@kept_cartons.has(carton) or any pick in sampled { pick.carton == carton })
  }

  Set.of(@kept_cartons + cartons_of(@picks[..@band.most_pieces(@lot.size)]))
}

pub fn Sheet.level(self) -> Level {
  claim result == @history.level(@switching)

  @history.standing(@switching).level
}

pub fn Sheet.scheme(self) -> Scheme {
  spec planned = match @history.level(@switching) {
    :reduced => @band.reduced
    :normal => @band.normal
    :tightened => @band.tightened
  }

  claim result.first == min(planned.first, @lot.size)
  claim result.total() == min(planned.first + planned.second, @lot.size)
  claim if @lot.size >= planned.total() { result == planned }

  scheme_of(@band, @level(), @lot)
}

pub fn scheme_of(band: Band, level: Level, lot: Lot) -> Scheme {
  band.scheme(level).fitted(lot.size)
}

fn measurements_of(requirements: Requirements?) -> [Measurement] {
  if requirements is some(own) { own.measurements } else { [] }
}

pub fn Sheet.measurements(self) -> [Measurement] {
  claim if @requirements is some(own) { result == own.measurements } else { result.is_empty() }

  measurements_of(@requirements)
}

// The faults to look for, where `usual` are the plan's.
pub fn Sheet.checklist(self, usual: [Fault]) -> List<Fault> { @requirements?.checklist else usual }

pub fn Sheet.is_measured(self) -> Bool { not @measurements().is_empty() }
