// What was found on one piece, and the one heading that the piece is counted under.
import json { Json }
import ./amounts { Amount }
import ./measurements { Measurement, Quantity, Reading }

pub table Severity | label: Str {
  minor            | "Minor"
  major            | "Major"
  critical         | "Critical"
}

// A piece has just one grade, however many faults it has, so it can't be counted twice. One
// that's unfinished is `faulty` if a fault has been found on it, and otherwise `unexamined`.
pub type Grade = unexamined | sound | faulty(Severity)

pub data Fault { severity: Severity, name: Text }

// Puts `names` in place of a checklist's faults of one severity.
pub fn relist(edit checklist: List<Fault>, severity: Severity, names: [Text]) {
  checklist.retain(fault => fault.severity != severity)
  checklist.extend(names.map(name => Fault { severity, name }))
}

// `is_passed` means that the clerk has said that she can see no faults on the piece. A reading
// counts only while the sheet has a measurement of its quantity.
pub data Entry {
  is_passed: Bool = false,
  faults: List<Fault> = [],
  note: Text = "",
  readings: List<Reading> = [],
}

pub Entry is Json

pub fn Entry.reading(self, quantity: Quantity) -> Amount? {
  claim match result {
    some(value) => @readings.has(Reading { quantity, value })
    none => every reading in @readings { reading.quantity != quantity }
  }

  @readings.first_where(reading => reading.quantity == quantity)?.value
}

// Enters a reading, corrects it, or given none, removes it.
pub fn Entry.measure(edit self, quantity: Quantity, value: Amount?) {
  claim self == Entry { ..old self, readings: @readings }
  claim @reading(quantity) == value
  claim every other: Quantity { other == quantity or @reading(other) == old @reading(other) }

  @readings.retain(reading => reading.quantity != quantity)
  if value is some(amount) { @readings.push(Reading { quantity, value: amount }) }
}

pub fn Entry.is_outside(self, measurement: Measurement) -> Bool {
  claim match @reading(measurement.quantity) {
    some(value) =>
      result == (value < (measurement.lower else value) or value > (measurement.upper else value))
    none => not result
  }

  @reading(measurement.quantity) is some(value) and not measurement.allows(value)
}

pub fn Entry.is_looked_over(self) -> Bool { @is_passed or not @faults.is_empty() }

pub fn Entry.is_examined(self, measurements: [Measurement]) -> Bool {
  spec has_all = every it in measurements {
    any reading in @readings { reading.quantity == it.quantity }
  }

  claim result == (has_all and (@is_passed or @faults.size > 0))

  @is_looked_over() and measurements.all(it => @reading(it.quantity) is not none)
}

pub fn Entry.unmeasured(self, measurements: [Measurement]) -> List<Measurement> {
  measurements.filter(it => @reading(it.quantity) is none)
}

// How many of its readings are kept from other requirements, and count for nothing.
pub fn Entry.spare_readings(self, measurements: [Measurement]) -> Size {
  @readings.count(reading => measurements.all(it => it.quantity != reading.quantity))
}

pub fn Entry.is_begun(self, measurements: [Measurement]) -> Bool {
  @is_looked_over() or measurements.any(it => @reading(it.quantity) is not none)
}

pub fn Entry.is_blank(self, measurements: [Measurement]) -> Bool {
  spec has_none = every it in measurements {
    every reading in @readings { reading.quantity != it.quantity }
  }

  claim result == (has_none and not @is_passed and @faults.is_empty() and @note.is_empty())

  @note.is_empty() and not @is_begun(measurements)
}

// Whether the piece has a fault of this severity, ticked or measured.
pub fn Entry.has(self, severity: Severity, measurements: [Measurement]) -> Bool {
  @faults.any(fault => fault.severity == severity)
    or measurements.any(it => it.severity == severity and @is_outside(it))
}

pub fn Entry.grade(self, measurements: [Measurement]) -> Grade {
  spec is_clean = @faults.is_empty() and every it in measurements { not @is_outside(it) }
  claim match result {
    :unexamined => is_clean and not @is_examined(measurements)
    :sound => is_clean and @is_passed and @is_examined(measurements)
    :faulty(worst) => {
      ((any fault in @faults { fault.severity == worst })
          or (any it in measurements { it.severity == worst and @is_outside(it) }))
        and (every fault in @faults { Int(fault.severity) <= Int(worst) })
        and (every it in measurements { Int(it.severity) <= Int(worst) or not @is_outside(it) })
    }
  }

  if @has(:critical, measurements) { return :faulty(:critical) }
  if @has(:major, measurements) { return :faulty(:major) }
  if @has(:minor, measurements) { return :faulty(:minor) }
  if @is_examined(measurements) { :sound } else { :unexamined }
}

// Ticks a fault, or unticks it if it's there already.
pub fn Entry.toggle(edit self, fault: Fault) {
  // A tick that's made by mistake and taken back mustn't pass a piece that nobody has looked at.
  claim not @is_passed

  @is_passed = false
  if @faults.has(fault) { @faults.retain(other => other != fault) } else { @faults.push(fault) }
}

// Says that no faults can be seen on the piece, unless some have been ticked.
pub fn Entry.pass(edit self) {
  claim @faults == old @faults and @readings == old @readings

  @is_passed = @faults.is_empty()
}

pub data Tally { unexamined: Size, sound: Size, minor: Size, major: Size, critical: Size }

pub spec fn Tally.under(self, grade: Grade) -> Int {
  match grade {
    :unexamined => @unexamined
    :sound => @sound
    :faulty(:minor) => @minor
    :faulty(:major) => @major
    :faulty(:critical) => @critical
  }
}

pub fn Tally.of(self, severity: Severity) -> Size {
  claim result == @under(:faulty(severity))

  match severity {
    :minor => @minor
    :major => @major
    :critical => @critical
  }
}

pub fn tally(grades: [Grade]) -> Tally {
  claim every grade: Grade { result.under(grade) == grades.count_of(grade) }
  claim result.unexamined + result.sound + result.minor + result.major + result.critical
    == grades.size

  Tally {
    unexamined: grades.count(grade => grade == :unexamined),
    sound: grades.count(grade => grade == :sound),
    minor: grades.count(grade => grade == :faulty(:minor)),
    major: grades.count(grade => grade == :faulty(:major)),
    critical: grades.count(grade => grade == :faulty(:critical)),
  }
}
