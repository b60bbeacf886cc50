// A sheet's verdict, which is worked out from its entries each time.
part of sheet

pub fn grades_of(entries: [Entry], measurements: [Measurement]) -> List<Grade> {
  entries.map(entry => entry.grade(measurements))
}

pub fn Sheet.grades(self) -> List<Grade> {
  // A piece with a reading outside the limits has one grade, which is that measurement's or worse.
  claim result.size == @entries.size
  claim every at, entry in @entries {
    every it in @measurements() {
      if entry.is_outside(it) {
        result[at] is :faulty(worst) and Int(worst) >= Int(it.severity)
      }
    }
  }

  grades_of(@entries, @measurements())
}

pub fn Sheet.grade(self, at: Size) -> Grade { @entries[at].grade(@measurements()) }

pub fn Sheet.is_examined(self, at: Size) -> Bool { @entries[at].is_examined(@measurements()) }

// How many pieces come before the first one that's unfinished.
pub fn examined_in(entries: [Entry], measurements: [Measurement]) -> Size {
  entries.find_where(entry => not entry.is_examined(measurements)) else entries.size
}

pub fn Sheet.examined(self) -> Size {
  claim result <= @entries.size and @has_finished(result)
  claim result == @entries.size or not @has_finished(result + 1)

  examined_in(@entries, @measurements())
}

// Whether each of the first `count` pieces has all its readings, and has been passed or ticked.
spec fn Sheet.has_finished(self, count: Int) -> Bool {
  every at in 0..count {
    (@entries[at].is_passed or not @entries[at].faults.is_empty()) and every it in @measurements() {
      any reading in @entries[at].readings { reading.quantity == it.quantity }
    }
  }
}

// Whether the whole sheet has no more minor or major pieces than its last sample may pass with.
spec fn Sheet.has_few_enough_faults(self) -> Bool {
  scheme = @scheme()
  minor = @grades().count_of(:faulty(:minor))
  major = @grades().count_of(:faulty(:major))
  if scheme.second == 0 {
    minor <= scheme.minor.accept and major <= scheme.major.accept
  } else {
    minor <= scheme.minor.accept_both and major <= scheme.major.accept_both
  }
}

// The verdict is never stored, so it can't fall behind a correction.
pub fn Sheet.verdict(self) -> Verdict {
  claim if result is :accepted(stage) {
    @has_finished(if stage == :first { @scheme().first } else { @scheme().total() })
  }

  claim if result.stage() == :second { @has_finished(@scheme().first) }
  claim if (any entry in @entries { entry.has(:critical, @measurements()) }) {
    result is :rejected(_, :critical)
  }

  // No lot gets past with a critical reading beyond a limit, whatever else was said of its piece.
  claim every entry in @entries {
    every it in @measurements() {
      if it.severity == :critical
          and entry.reading(it.quantity) is some(value)
          and result is not :rejected(_, _) {
        value >= (it.lower else value) and value <= (it.upper else value)
      }
    }
  }

  // Known faults reject the lot wherever they are on the sheet, even with pieces unexamined.
  claim @has_few_enough_faults() or result is :rejected(_, _)
  claim if @has_few_enough_faults() { result == judge_samples(@scheme(), @grades(), @examined()) }

  judge(@scheme(), @grades(), @examined())
}

pub fn Sheet.outcome(self) -> Outcome? { outcome_of(@verdict()) }

pub fn outcome_of(verdict: Verdict) -> Outcome? {
  claim (result is none) == (verdict is :unfinished(_))
  claim (result == :rejected) == (verdict is :rejected(_, _))
  claim (result == :accepted) == (verdict == :accepted(:first))

  match verdict {
    :unfinished(_) => none
    :accepted(:first) => :accepted
    :accepted(:second) => :accepted_on_second
    :rejected(_, _) => :rejected
  }
}
