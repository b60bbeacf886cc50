// A sheet's records: issuing one, reopening it, and what the last one still counts for.
part of sheet

// A rejection is held if, counted in its place, it would leave the supplier below `level`. It then
// counts after every sheet up to `newest_sheet`, and leaves the supplier on that level at least.
pub data Hold { level: Level, newest_sheet: Int }

// `next` is where the supplier stood once this lot was counted. A revision that only repeats that
// also has `present`, which is where the supplier stood when the revision was issued.
pub data Record {
  at: Moment,
  inspector: Text,
  outcome: Outcome,
  next: Standing,
  switching: Switching,
  hold: Hold? = none,
  present: Standing? = none,
} where outcome == :rejected or hold is none

// Where the supplier stood, by the rules in `switching`, just after this record was issued.
pub fn Record.standing(self) -> Standing { @present else @next }

// The supplier and the results that a sheet had when its record was signed.
pub data Signed { supplier: Text, history: History }

// Does nothing if the sheet is already closed, or if the record doesn't fit it. Another tab may
// have corrected the sheet since the record was worked out.
pub fn Sheet.issue(edit self, record: Record) {
  claim identical(self, Sheet { ..old self, records: @records, is_open: @is_open, signed: @signed })
  spec eases = record.outcome == :rejected and Int(record.next.level) < Int(old @level())
  claim if old @is_open and old @outcome() == record.outcome and not eases {
    @records == old @records + [record] and not @is_open
  } else {
    identical(self, old self)
  }

  if not @is_open or @outcome() != record.outcome { return }
  if record.outcome == :rejected and record.next.level.is_easier_than(@level()) { return }
  @records.push(record)
  (@is_open, @signed) = (false, none)
}

pub fn Sheet.reopen(edit self) {
  claim identical(self, Sheet { ..old self, is_open: true, signed: @signed })
  claim if old @is_open {
    @signed == old @signed
  } else {
    @signed == Signed { supplier: @delivery.supplier, history: @history }
  }

  if @is_open { return }
  @signed = Signed { supplier: @delivery.supplier, history: @history }
  @is_open = true
}

pub fn Sheet.record_in_force(self) -> Record? {
  claim (result is none) == @is_open

  // No record accepts a lot with a critical piece, or with a required one that nobody examined.
  claim if result is some(record) and record.outcome != :rejected {
    required = @scheme().first + if record.outcome == :accepted { 0 } else { @scheme().second }
    @has_finished(required) and not @grades().has(:faulty(:critical))
  }

  claim if result is some(record) and record.outcome != :rejected { @has_few_enough_faults() }

  if @is_open { none } else { @records.last() }
}

// Whether the last record would stand, but for the minor or major pieces that are set aside.
pub fn Sheet.is_overruled(self) -> Bool {
  signed = @records.last()?.outcome else return false
  outcome_of(judge_samples(@scheme(), @grades(), @examined())) == signed and @outcome() != signed
}

fn Sheet.is_as_signed(self) -> Bool {
  @signed is some(signed)
    and name_key(signed.supplier) == name_key(@delivery.supplier)
    and signed.history == @history
}

// The last record, if a revision would have the same outcome, supplier and results.
pub fn Sheet.record_to_repeat(self) -> Record? {
  claim if result is some(repeated) {
    repeated == @records.last()
      and repeated.outcome == @outcome()
      and @signed is some(signed)
      and signed.history == @history
      and name_key(signed.supplier) == name_key(@delivery.supplier)
  }

  last = try @records.last()
  if @is_as_signed() and @outcome() == last.outcome { last } else { none }
}

// A hold comes from one supplier's results, so a correction can take its grounds away.
pub fn Sheet.hold(self) -> Hold? {
  claim result is none or result == @records.last()?.hold
  claim if @signed is none or @is_as_signed() { result == @records.last()?.hold }
  claim if @signed is some(signed) and result is not none {
    name_key(signed.supplier) == name_key(@delivery.supplier)
  }

  hold = try @records.last()?.hold
  signed = @signed else return hold
  if name_key(signed.supplier) != name_key(@delivery.supplier) { return none }
  once_rejected = @history.standing(@switching).after(:rejected, @switching)
  if @history != signed.history and once_rejected.level.is_easier_than(hold.level) { return none }
  hold
}
