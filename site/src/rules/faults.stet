// What was found on one piece, and the one heading that the piece is counted under.
import json { Json }

pub table Severity | label: Str {
  minor            | "Minor"
  major            | "Major"
  critical         | "Critical"
}

// A piece has just one grade, however many faults it has, so it can't be counted twice.
pub type Grade = unexamined | sound | faulty(Severity)

pub data Fault { severity: Severity, name: Text }

// Puts `names` in place of a checklist's faults of one severity.
pub fn relist(edit checklist: List<Fault>, severity: Severity, names: [Text]) {
  checklist.retain(fault => fault.severity != severity)
  checklist.extend(names.map(name => Fault { severity, name }))
}

// `is_passed` means that the clerk has said that the piece has no faults.
pub data Entry { is_passed: Bool = false, faults: List<Fault> = [], note: Text = "" }

pub Entry is Json

pub fn Entry.has(self, severity: Severity) -> Bool {
  @faults.any(fault => fault.severity == severity)
}

pub fn Entry.grade(self) -> Grade {
  claim match result {
    :unexamined => @faults.is_empty() and not @is_passed
    :sound => @faults.is_empty() and @is_passed
    :faulty(worst) => {
      (any fault in @faults { fault.severity == worst })
        and (every fault in @faults { Int(fault.severity) <= Int(worst) })
    }
  }

  if @has(:critical) { return :faulty(:critical) }
  if @has(:major) { return :faulty(:major) }
  if @has(:minor) { return :faulty(:minor) }
  if @is_passed { :sound } else { :unexamined }
}

// Ticks a fault, or unticks it if it's there already.
pub fn Entry.toggle(edit self, fault: Fault) {
  // A tick that's made by mistake and taken back mustn't pass a piece that nobody has looked at.
  claim @grade() != :sound

  @is_passed = false
  if @faults.has(fault) { @faults.retain(other => other != fault) } else { @faults.push(fault) }
}

// Says that the piece has no faults, unless some have been entered.
pub fn Entry.pass(edit self) {
  claim @faults == old @faults

  @is_passed = @faults.is_empty()
}

pub data Tally { unexamined: Size, sound: Size, minor: Size, major: Size, critical: Size }

pub spec fn Tally.under(self, grade: Grade) -> Int {
  match grade {
    :unexamined => @unexamined
    :sound => @sound
    :faulty(:minor) => @minor
    :faulty(:major) => @major
    :faulty(:critical) => @critical
  }
}

pub fn Tally.of(self, severity: Severity) -> Size {
  claim result == @under(:faulty(severity))

  match severity {
    :minor => @minor
    :major => @major
    :critical => @critical
  }
}

pub fn tally(grades: [Grade]) -> Tally {
  claim every grade: Grade { result.under(grade) == grades.count_of(grade) }
  claim result.unexamined + result.sound + result.minor + result.major + result.critical
    == grades.size

  Tally {
    unexamined: grades.count(grade => grade == :unexamined),
    sound: grades.count(grade => grade == :sound),
    minor: grades.count(grade => grade == :faulty(:minor)),
    major: grades.count(grade => grade == :faulty(:major)),
    critical: grades.count(grade => grade == :faulty(:critical)),
  }
}
