// One lot's inspection sheet, from the draw to the record.
import json { Json }
import ./amounts { Amount }
import ./draw { Drawn, Lot, Pick, all_differ, cartons_of, draw, redeal }
import ./faults { Entry, Fault, Grade, Severity }
import ./measurements { Measurement, Quantity }
import ./names { name_key }
import ./parts { Requirements }
import ./pieces { Piece, as_drawn, laid_out }
import ./plan { Band, Bands, Plan }
import ./scheme { Scheme }
import ./sheet_v1 { SheetV1 }
import ./switching { History, Level, Outcome, Standing, Switching }
import ./trays
import ./verdict { Verdict, judge, judge_samples }

pub data Delivery { supplier: Text = "", part: Text = "", reference: Text = "" }

// What the clerk enters before the draw, and the part's requirements if it's listed.
pub data Arrival {
  delivery: Delivery,
  lot: Lot,
  history: History,
  requirements: Requirements? = none,
}

// A rejection is held if, counted in its place, it would leave the supplier below `level`. It then
// counts after every sheet up to `newest_sheet`, and leaves the supplier on that level at least.
pub data Hold { level: Level, newest_sheet: Int }

// `next` is where the supplier stood once this lot was counted. A revision that only repeats that
// also has `present`, which is where the supplier stood when the revision was issued.
pub data Record {
  at: Moment,
  inspector: Text,
  outcome: Outcome,
  next: Standing,
  switching: Switching,
  hold: Hold? = none,
  present: Standing? = none,
} where outcome == :rejected or hold is none

// Where the supplier stood, by the rules in `switching`, just after this record was issued.
pub fn Record.standing(self) -> Standing { @present else @next }

// The supplier and the results that a sheet had when its record was signed.
pub data Signed { supplier: Text, history: History }

// A sheet has its own copy of its band and of its part's requirements, so no edit to the plan or
// the parts can alter a verdict. With no requirements, it offers the plan's faults as they are now.
// `picks` has enough pieces for both samples at any level, and there's an entry for each. Any more
// were worked on before the lot was corrected. `earlier` has the draw before each such correction.
// `kept_cartons` has the cartons that were drawn, since a smaller lot's picks may not reach them
// all. `records` has every revision of its record, oldest first. A reopened sheet has `signed`.
pub type Sheet {
  pub readonly number: Int,
  pub readonly started: Moment,
  pub readonly delivery: Delivery,
  pub readonly lot: Lot,
  pub readonly history: History,
  pub readonly band: Band,
  pub readonly switching: Switching,
  pub readonly picks: List<Pick>,
  pub readonly entries: List<Entry>,
  pub readonly records: List<Record> = [],
  pub readonly is_open: Bool = true,
  pub readonly signed: Signed? = none,
  pub readonly requirements: Requirements? = none,
  pub readonly earlier: List<Drawn> = [],
  pub readonly kept_cartons: List<Int> = [],
}
  claim @picks.size >= @band.most_pieces(@lot.size) and @entries.size == @picks.size
  claim @picks.size == @band.most_pieces(@lot.size) or @earlier.size > 0
  // While a record is in force, it says what the entries do. This calls none of Sheet's methods, so
  // that a saved sheet can be tested against it as it's read.
  claim @is_open or (@records.size > 0 and @signed is none)
  claim if not @is_open {
    verdict = judge(
      scheme_of(@band, @history.standing(@switching).level, @lot),
      grades_of(@entries, measurements_of(@requirements)),
      examined_in(@entries, measurements_of(@requirements)),
    )
    outcome_of(verdict) == @records[@records.size - 1].outcome
  }
  // Nothing adds, drops or swaps a carton, and that goes for any method that's added later.
  claim every method {
    every carton: Int {
      @drawn_cartons().has(carton) == (old @drawn_cartons()).has(carton)
    }
  }
  // Only other quantities change which of their pieces are pulled.
  claim every method { @picks == old @picks or @lot != old @lot }
  claim every method except [apply, resize] { @lot == old @lot }
  // Only a change that's applied to this very sheet gives it other requirements.
  claim every method except [apply] { @requirements == old @requirements }

pub Sheet is Json {
  is_saved = true
  version = 2

  // An acceptance is reopened if the faults that it set aside now reject the lot.
  fn upgrade(take saved: SheetV1) -> Sheet {
    claim never panics
    claim result.picks == saved.picks and result.entries == saved.entries
    claim result.records == saved.records and result.history == saved.history
    claim result.lot == saved.lot and result.band == saved.band
    claim result.switching == saved.switching and result.requirements is none
    claim result.is_open == (saved.is_open or result.outcome() != saved.records.last()?.outcome)

    var sheet = Sheet {
      number: saved.number,
      started: saved.started,
      delivery: saved.delivery,
      lot: saved.lot,
      history: saved.history,
      band: saved.band,
      switching: saved.switching,
      picks: saved.picks,
      entries: saved.entries,
      records: saved.records,
    }

    sheet.is_open = saved.is_open or sheet.is_overruled()
    if sheet.is_open and saved.seems_as_signed() {
      sheet.signed = Signed { supplier: saved.delivery.supplier, history: saved.history }
    }

    sheet
  }
}

pub fn Sheet.new(number: Int, arrival: Arrival, plan: Plan, started: Moment, seed: Int) -> Sheet {
  claim every entry in result.entries { entry == Entry {} }
  claim result.lot == arrival.lot and result.band == plan.bands.covering(arrival.lot.size)
  claim all_differ(result.picks) and every pick in result.picks { arrival.lot.has(pick) }
  claim result.number == number and result.delivery == arrival.delivery
  claim result.history == arrival.history and result.switching == plan.switching
  claim result.requirements == arrival.requirements

  lot = arrival.lot
  band = plan.bands.covering(lot.size)
  count = band.most_pieces(lot.size)
  Sheet {
    number,
    started,
    delivery: arrival.delivery,
    lot,
    history: arrival.history,
    band,
    switching: plan.switching,
    picks: draw(lot, band.cartons, count, seed),
    entries: List.filled(count, Entry {}),
    requirements: arrival.requirements,
  }
}

// The quantities that were entered on Receive.
pub fn Sheet.first_lot(self) -> Lot { @earlier.first()?.lot else @lot }

// This includes any that are in reserve, for a second sample or a stricter level.
pub fn Sheet.drawn_cartons(self) -> Set<Int> {
  spec sampled = @picks[..@band.most_pieces(@lot.size)]
  claim every carton: Int {
    result.has(carton)
      == (@kept_cartons.has(carton) or any pick in sampled { pick.carton == carton })
  }

  Set.of(@kept_cartons + cartons_of(@picks[..@band.most_pieces(@lot.size)]))
}

fn Sheet.pieces(self) -> List<Piece> {
  List.filled_by(@picks.size, at => Piece { pick: @picks[at], entry: @entries[at] })
}

pub fn Sheet.worked(self) -> List<Piece> { @pieces().filter(piece => piece.is_worked()) }

pub fn Sheet.level(self) -> Level {
  claim result == @history.level(@switching)

  @history.standing(@switching).level
}

pub fn Sheet.scheme(self) -> Scheme {
  spec planned = match @history.level(@switching) {
    :reduced => @band.reduced
    :normal => @band.normal
    :tightened => @band.tightened
  }

  claim result.first == min(planned.first, @lot.size)
  claim result.total() == min(planned.first + planned.second, @lot.size)
  claim if @lot.size >= planned.total() { result == planned }

  scheme_of(@band, @level(), @lot)
}

pub fn scheme_of(band: Band, level: Level, lot: Lot) -> Scheme {
  band.scheme(level).fitted(lot.size)
}

fn measurements_of(requirements: Requirements?) -> [Measurement] {
  if requirements is some(own) { own.measurements } else { [] }
}

pub fn Sheet.measurements(self) -> [Measurement] {
  claim if @requirements is some(own) { result == own.measurements } else { result.is_empty() }

  measurements_of(@requirements)
}

// The faults to look for, where `usual` are the plan's.
pub fn Sheet.checklist(self, usual: [Fault]) -> List<Fault> { @requirements?.checklist else usual }

pub fn Sheet.is_measured(self) -> Bool { not @measurements().is_empty() }

pub fn grades_of(entries: [Entry], measurements: [Measurement]) -> List<Grade> {
  entries.map(entry => entry.grade(measurements))
}

pub fn Sheet.grades(self) -> List<Grade> {
  // A piece with a reading outside the limits has one grade, which is that measurement's or worse.
  claim result.size == @entries.size
  claim every at, entry in @entries {
    every it in @measurements() {
      if entry.is_outside(it) {
        result[at] is :faulty(worst) and Int(worst) >= Int(it.severity)
      }
    }
  }

  grades_of(@entries, @measurements())
}

pub fn Sheet.grade(self, at: Size) -> Grade { @entries[at].grade(@measurements()) }

pub fn Sheet.is_examined(self, at: Size) -> Bool { @entries[at].is_examined(@measurements()) }

// How many pieces come before the first one that's unfinished.
pub fn examined_in(entries: [Entry], measurements: [Measurement]) -> Size {
  entries.find_where(entry => not entry.is_examined(measurements)) else entries.size
}

pub fn Sheet.examined(self) -> Size {
  claim result <= @entries.size and @has_finished(result)
  claim result == @entries.size or not @has_finished(result + 1)

  examined_in(@entries, @measurements())
}

// Whether each of the first `count` pieces has all its readings, and has been passed or ticked.
spec fn Sheet.has_finished(self, count: Int) -> Bool {
  every at in 0..count {
    (@entries[at].is_passed or not @entries[at].faults.is_empty()) and every it in @measurements() {
      any reading in @entries[at].readings { reading.quantity == it.quantity }
    }
  }
}

// Whether the whole sheet has no more minor or major pieces than its last sample may pass with.
spec fn Sheet.has_few_enough_faults(self) -> Bool {
  scheme = @scheme()
  minor = @grades().count_of(:faulty(:minor))
  major = @grades().count_of(:faulty(:major))
  if scheme.second == 0 {
    minor <= scheme.minor.accept and major <= scheme.major.accept
  } else {
    minor <= scheme.minor.accept_both and major <= scheme.major.accept_both
  }
}

// The verdict is never stored, so it can't fall behind a correction.
pub fn Sheet.verdict(self) -> Verdict {
  claim if result is :accepted(stage) {
    @has_finished(if stage == :first { @scheme().first } else { @scheme().total() })
  }

  claim if result.stage() == :second { @has_finished(@scheme().first) }
  claim if (any entry in @entries { entry.has(:critical, @measurements()) }) {
    result is :rejected(_, :critical)
  }

  // No lot gets past with a critical reading beyond a limit, whatever else was said of its piece.
  claim every entry in @entries {
    every it in @measurements() {
      if it.severity == :critical
          and entry.reading(it.quantity) is some(value)
          and result is not :rejected(_, _) {
        value >= (it.lower else value) and value <= (it.upper else value)
      }
    }
  }

  // Known faults reject the lot wherever they are on the sheet, even with pieces unexamined.
  claim @has_few_enough_faults() or result is :rejected(_, _)
  claim if @has_few_enough_faults() { result == judge_samples(@scheme(), @grades(), @examined()) }

  judge(@scheme(), @grades(), @examined())
}

pub fn Sheet.outcome(self) -> Outcome? { outcome_of(@verdict()) }

pub fn outcome_of(verdict: Verdict) -> Outcome? {
  claim (result is none) == (verdict is :unfinished(_))
  claim (result == :rejected) == (verdict is :rejected(_, _))
  claim (result == :accepted) == (verdict == :accepted(:first))

  match verdict {
    :unfinished(_) => none
    :accepted(:first) => :accepted
    :accepted(:second) => :accepted_on_second
    :rejected(_, _) => :rejected
  }
}

// Whether the last record would stand, but for the minor or major pieces that are set aside.
pub fn Sheet.is_overruled(self) -> Bool {
  signed = @records.last()?.outcome else return false
  outcome_of(judge_samples(@scheme(), @grades(), @examined())) == signed and @outcome() != signed
}

pub fn Sheet.record_in_force(self) -> Record? {
  claim (result is none) == @is_open

  // No record accepts a lot with a critical piece, or with a required one that nobody examined.
  claim if result is some(record) and record.outcome != :rejected {
    required = @scheme().first + if record.outcome == :accepted { 0 } else { @scheme().second }
    @has_finished(required) and not @grades().has(:faulty(:critical))
  }

  claim if result is some(record) and record.outcome != :rejected { @has_few_enough_faults() }

  if @is_open { none } else { @records.last() }
}

fn Sheet.is_as_signed(self) -> Bool {
  @signed is some(signed)
    and name_key(signed.supplier) == name_key(@delivery.supplier)
    and signed.history == @history
}

// The last record, if a revision would have the same outcome, supplier and results.
pub fn Sheet.record_to_repeat(self) -> Record? {
  claim if result is some(repeated) {
    repeated == @records.last()
      and repeated.outcome == @outcome()
      and @signed is some(signed)
      and signed.history == @history
      and name_key(signed.supplier) == name_key(@delivery.supplier)
  }

  last = try @records.last()
  if @is_as_signed() and @outcome() == last.outcome { last } else { none }
}

// A hold comes from one supplier's results, so a correction can take its grounds away.
pub fn Sheet.hold(self) -> Hold? {
  claim result is none or result == @records.last()?.hold
  claim if @signed is none or @is_as_signed() { result == @records.last()?.hold }
  claim if @signed is some(signed) and result is not none {
    name_key(signed.supplier) == name_key(@delivery.supplier)
  }

  hold = try @records.last()?.hold
  signed = @signed else return hold
  if name_key(signed.supplier) != name_key(@delivery.supplier) { return none }
  once_rejected = @history.standing(@switching).after(:rejected, @switching)
  if @history != signed.history and once_rejected.level.is_easier_than(hold.level) { return none }
  hold
}

// A piece is known by its position in `picks`, which only `resize` can move.
pub type Change =
  | toggle(at: Size, fault: Fault)
  | pass(at: Size)
  | measure(at: Size, quantity: Quantity, value: Amount?)
  | clear(at: Size)
  | note(at: Size, text: Text)
  | correct(delivery: Delivery, history: History)
  | adopt(requirements: Requirements)
  | resize(lot: Lot, bands: Bands)

spec fn Change.is_about(self, piece: Int) -> Bool {
  match self {
    :toggle(at, _) | :pass(at) | :measure(at, _, _) | :clear(at) | :note(at, _) => at == piece
    :correct(_, _) | :adopt(_) | :resize(_, _) => false
  }
}

// What a change does to the piece that it's about.
spec fn Change.turns(self, was: Entry, now: Entry) -> Bool {
  match self {
    :toggle(_, ticked) => {
      not now.is_passed
        and now.note == was.note
        and now.readings == was.readings
        and (every fault: Fault {
          (now.faults.has(fault) != was.faults.has(fault)) == (fault == ticked)
        })
    }
    :pass(_) => now == Entry { ..was, is_passed: was.faults.is_empty() }
    :measure(_, quantity, value) => {
      now == Entry { ..was, readings: now.readings }
        and (every other: Quantity {
          now.reading(other) == if other == quantity { value } else { was.reading(other) }
        })
    }
    :clear(_) => now == Entry {}
    :note(_, text) => now == Entry { ..was, note: text }
    :correct(_, _) | :adopt(_) | :resize(_, _) => now == was
  }
}

// Why the cartons that were drawn won't do for other quantities. Only a sheet whose cartons an
// earlier version swapped can have work `outside_the_draw`.
pub type Refusal =
  | lacks_carton(Int)
  | lacks_piece(Pick)
  | gains_cartons
  | opens_more(planned: Int)
  | holds_too_few(held: Int, needed: Int)
  | outside_the_draw(Pick)

// Only a changed size takes the plan's band as it is now.
fn Sheet.band_for(self, lot: Lot, bands: Bands) -> Band {
  if lot.size == @lot.size { @band } else { bands.covering(lot.size) }
}

// The sheet's present quantities are never refused, so that its other details can be corrected.
pub fn Sheet.refusal(self, lot: Lot, bands: Bands) -> Refusal? {
  spec drawn = @drawn_cartons()
  spec own = if lot.size == @lot.size { @band } else { bands.covering(lot.size) }
  spec will_do = (every carton in drawn { carton <= lot.cartons() })
    and (every piece in @worked() { lot.has(piece.pick) and drawn.has(piece.pick.carton) })
    and lot.cartons() <= @first_lot().cartons()
    and drawn.size >= min(own.cartons, min(lot.cartons(), own.most_pieces(lot.size)))
    and lot.held_by(drawn.keys()) >= own.most_pieces(lot.size)
  claim (result is none) == (lot == @lot or will_do)

  if lot == @lot { return none }
  (cartons, worked) = (@drawn_cartons().keys(), @worked().map(piece => piece.pick))
  if cartons.filter(it => it > lot.cartons()).min() is some(carton) { return :lacks_carton(carton) }
  if worked.first_where(it => not lot.has(it)) is some(pick) { return :lacks_piece(pick) }
  if lot.cartons() > @first_lot().cartons() { return :gains_cartons }

  band = @band_for(lot, bands)
  (held, needed) = (lot.held_by(cartons), band.most_pieces(lot.size))
  planned = min(band.cartons, min(lot.cartons(), needed))
  if cartons.size < planned { return :opens_more(planned) }
  if held < needed { return :holds_too_few(held, needed) }
  :outside_the_draw(try worked.first_where(it => not cartons.has(it.carton)))
}

// What correcting the quantities of `was` to `lot` does.
spec fn Sheet.is_resized_from(self, was: Sheet, lot: Lot, bands: Bands) -> Bool {
  band = if lot.size == was.lot.size { was.band } else { bands.covering(lot.size) }
  identical(self, Sheet {
    ..was,
    lot,
    band,
    picks: @picks,
    entries: @entries,
    earlier: @earlier,
    kept_cartons: @kept_cartons,
  })
    and @first_lot() == was.first_lot()
    // Every entry stays with its own piece, and none is made up.
    and is_permutation(@worked(), was.worked())
    and (not all_differ(was.picks) or all_differ(@picks))
    // The sheet has only the lot's pieces, and whatever the level, uses the worked ones first.
    and every at, pick in @picks {
      lot.has(pick) and (@entries[at] != Entry {}) == (at < was.worked().size)
    }
}

pub fn Sheet.apply(edit self, change: Change) {
  spec is_resized = old @is_open
    and change is :resize(lot, bands)
    and lot != old @lot
    and old @refusal(lot, bands) is none
  claim is_resized or (@picks == old @picks and @lot == old @lot and @band == old @band)
  claim if not old @is_open { identical(self, old self) }

  // A change lands on the piece that it names, and leaves every other piece's entry alone.
  claim is_resized or every at, was in old @entries {
    if old @is_open and change.is_about(at) {
      change.turns(was, @entries[at])
    } else {
      @entries[at] == was
    }
  }

  // New details or requirements change only those, and a change to a piece leaves them alone.
  claim if old @is_open and change is :correct(delivery, history) {
    identical(self, Sheet { ..old self, delivery, history })
  } else if old @is_open and change is :adopt(requirements) {
    identical(self, Sheet { ..old self, requirements })
  } else {
    is_resized or identical(self, Sheet { ..old self, entries: @entries })
  }

  claim if is_resized and change is :resize(lot, bands) { @is_resized_from(old self, lot, bands) }

  // What was signed stays.
  claim @records == old @records and @signed == old @signed

  // A piece never comes to count as looked over unless the clerk passes it or ticks a fault on it.
  claim is_resized or every at, was in old @entries {
    if not was.is_looked_over() and @entries[at].is_looked_over() {
      change == :pass(at) or (change is :toggle(ticked, _) and ticked == at)
    }
  }

  // Nothing passes a piece but the clerk's passing that very piece.
  claim is_resized or every at, was in old @entries {
    if @entries[at].is_passed { was.is_passed or change == :pass(at) }
  }

  // Nothing supplies or overrules a reading but her measuring or clearing that very piece.
  claim is_resized or every at, was in old @entries {
    @entries[at].readings == was.readings
      or change == :clear(at)
      or (change is :measure(measured, _, _) and measured == at)
  }

  if not @is_open { return }
  match change {
    :toggle(at, fault) => @entries[at].toggle(fault)
    :pass(at) => @entries[at].pass()
    :measure(at, quantity, value) => @entries[at].measure(quantity, value)
    :clear(at) => @entries[at] = Entry {}
    :note(at, text) => @entries[at].note = text
    :correct(delivery, history) => (@delivery, @history) = (delivery, history)
    :adopt(requirements) => @requirements = requirements
    :resize(lot, bands) => if lot != @lot and @refusal(lot, bands) is none { @resize(lot, bands) }
  }
}

// Going back to quantities that the sheet had before starts from the pieces that it had then.
fn Sheet.resize(edit self, lot: Lot, bands: Bands) {
  proved require @is_open and lot != @lot and @refusal(lot, bands) is none
  claim @is_resized_from(old self, lot, bands)

  (asked, worked) = (trays.required(self), @worked())
  present = Drawn {
    lot: @lot,
    asked: @picks[..asked],
    others: @picks[asked..],
    worked: worked.map(piece => piece.pick),
  }

  was = @earlier.last_where(drawn => drawn.lot == lot) else present
  (band, cartons) = (@band_for(lot, bands), @drawn_cartons())
  drawn = redeal(was, cartons, lot, band.cartons, band.most_pieces(lot.size))
  ordered = as_drawn(worked, was)
  prove if all_differ(@picks) { @pieces().all_distinct(piece => piece.pick) }
  prove if all_differ(@picks) { worked.all_distinct(piece => piece.pick) }
  proof permutation_distinct(ordered, worked, piece => piece.pick)
  prove every piece in worked { lot.has(piece.pick) and cartons.has(piece.pick.carton) }
  prove every piece in ordered { lot.has(piece.pick) and cartons.has(piece.pick.carton) }
  pieces = laid_out(ordered, drawn)
  prove every piece in pieces { lot.has(piece.pick) and cartons.has(piece.pick.carton) }
  @earlier.push(present)
  (@lot, @band, @kept_cartons) = (lot, band, cartons.keys())
  (@picks, @entries) = (pieces.map(piece => piece.pick), pieces.map(piece => piece.entry))
  prove @pieces() == pieces
  prove is_permutation(@worked(), worked)
}

// Correcting the quantities loses no pass, tick, reading or note, and every fault still counts.
pub proof fn a_resize_loses_nothing(was: Sheet, now: Sheet, lot: Lot, bands: Bands) {
  require now.is_resized_from(was, lot, bands)
  claim every at, entry in was.entries {
    entry == Entry {}
      or any to, pick in now.picks { pick == was.picks[at] and now.entries[to] == entry }
  }

  claim every severity: Severity {
    now.grades().count_of(:faulty(severity)) == was.grades().count_of(:faulty(severity))
  }

  prove every severity: Severity {
    now.grades().count_of(:faulty(severity)) == was.grades().count_of(:faulty(severity))
  } by {
    // Both sheets have the same worked pieces, and those have all of the faults.
    faults_are_on_worked_pieces(was, severity)
    faults_are_on_worked_pieces(now, severity)
  }
}

proof fn faults_are_on_worked_pieces(sheet: Sheet, severity: Severity) {
  spec measurements = sheet.measurements()
  claim sheet.grades().count_of(:faulty(severity))
    == sheet.worked().count(piece => piece.entry.grade(measurements) == :faulty(severity))

  prove sheet.grades() == sheet.pieces().map(piece => piece.entry.grade(measurements))
  prove every piece in sheet.pieces() {
    piece.is_worked() or piece.entry.grade(measurements) != :faulty(severity)
  }
}

// A correction gets a lot accepted only if enough of that lot's own pieces had been examined.
pub proof fn a_resize_skips_no_piece(was: Sheet, now: Sheet, lot: Lot, bands: Bands) {
  require now.is_resized_from(was, lot, bands) and lot.size != was.lot.size

  spec planned = bands.covering(lot.size).scheme(was.level())
  spec examined =
    was.worked().count(piece => lot.has(piece.pick) and piece.entry.is_examined(was.measurements()))
  claim if now.verdict() is :accepted(stage) {
    examined >= min(lot.size, if stage == :first { planned.first } else { planned.total() })
  }

  if now.verdict() is :accepted(stage) {
    spec needed = if stage == :first { now.scheme().first } else { now.scheme().total() }
    spec measurements = was.measurements()
    prove needed == min(lot.size, if stage == :first { planned.first } else { planned.total() })
    prove every piece in now.pieces()[..needed] {
      piece.is_worked() and lot.has(piece.pick) and piece.entry.is_examined(measurements)
    }

    filter_all(now.pieces()[..needed], piece => piece.is_worked())
    filter_join(now.pieces()[..needed], now.pieces()[needed..], piece => piece.is_worked())
    prove now.worked().count(piece => lot.has(piece.pick) and piece.entry.is_examined(measurements))
      >= needed
    permutation_filter(
      now.worked(),
      was.worked(),
      piece => lot.has(piece.pick) and piece.entry.is_examined(measurements),
    )
  }
}

// The sheet as it would be, so that a verdict can be told before it's made so.
pub fn Sheet.after(self, changes: [Change]) -> Sheet {
  var changed = copy self
  for change in changes { changed.apply(change) }
  changed
}

// Does nothing if the sheet is already closed, or if the record doesn't fit it. Another tab may
// have corrected the sheet since the record was worked out.
pub fn Sheet.issue(edit self, record: Record) {
  claim identical(self, Sheet { ..old self, records: @records, is_open: @is_open, signed: @signed })
  spec eases = record.outcome == :rejected and Int(record.next.level) < Int(old @level())
  claim if old @is_open and old @outcome() == record.outcome and not eases {
    @records == old @records + [record] and not @is_open
  } else {
    identical(self, old self)
  }

  if not @is_open or @outcome() != record.outcome { return }
  if record.outcome == :rejected and record.next.level.is_easier_than(@level()) { return }
  @records.push(record)
  (@is_open, @signed) = (false, none)
}

pub fn Sheet.reopen(edit self) {
  claim identical(self, Sheet { ..old self, is_open: true, signed: @signed })
  claim if old @is_open {
    @signed == old @signed
  } else {
    @signed == Signed { supplier: @delivery.supplier, history: @history }
  }

  if @is_open { return }
  @signed = Signed { supplier: @delivery.supplier, history: @history }
  @is_open = true
}
